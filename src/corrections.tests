// Tests of a helper correcting their words.
import json
import tasks
import server/scenarios
import ./scenes {
  correct, deaf, has_read, help, is_refused, log_in, mark_read, optional, reader, restart,
  screenshot, sign_up, sound, start_thread, text, video, with_server,
}
import ./studio { complete, file_a, Given, pair, Studio, two_hour_file }

// ## An alternative that was added by itself

test "only its helper can correct a description, and whoever relied on it finds the post unread"
    with scenarios {
  with_server(() => {
    Studio { ann, bo, dee, thread, .. } = Studio.with_screenshot()
    post = "{thread}/posts/1"
    expect help(dee, post, "description", "A red door.").int_at("id") == 2
    for member in [ann, bo] { expect mark_read(member, post, 2).status() == 204 }

    corrected = correct(dee, post, 2, "A green door.")
    expect corrected.status() == 200 and corrected.body == `{"id":3}`
    alone = `[{"id":3,"form":"description","text":"A green door.","author":"dee"}]`
    expect dee.get("{post}/source").json_at("parts.0.alternatives") == alone
    expect bo.get(thread).json_at("posts.0.available") == "true"
    expect bo.get(thread).json_at("posts.0.is_read") == "false"
    expect ann.get(thread).json_at("posts.0.is_read") == "true"
    expect dee.get("/queue").int_at("total") == 0

    for other in [ann, bo, log_in("admin")] {
      for words in ["A blue door.", "A green door."] {
        expect correct(other, post, 3, words).status() == 403
      }
    }

    expect correct(scenarios.anonymous(), post, 3, "A blue door.").status() == 401
    for id in [9, 2, 0, -1] {
      expect correct(dee, post, id, "A blue door.").status() == 404
    }

    expect correct(dee, "{thread}/posts/2", 3, "A blue door.").status() == 404
    for words in ["  ", "a".repeat(10_001), "[missing]", " [missing]\n", "\u{200b}"] {
      expect correct(dee, post, 3, words).status() == 400
    }

    expect bo.get(thread).int_at("posts.0.version") == 3
    expect bo.get(thread).json_at("posts.0.parts.0.alternatives") == alone
  })
}

test "a stale caption that's corrected stays stale" with scenarios {
  with_server(() => {
    (ann, dee, cy) = (sign_up("ann"), sign_up("dee"), reader("cy", deaf))
    thread = start_thread(ann, [sound(ann, 1000)])
    post = "{thread}/posts/1"
    _ = help(dee, post, "caption", "a craek")
    expect ann.put("{post}/parts/1", sound(ann, 500)).status() == 204
    expect correct(dee, post, 2, "a creek").body == `{"id":4}`
    expect correct(dee, post, 4, "a creak").body == `{"id":5}`

    restart()
    source = dee.get("{post}/source")
    expect source.json_at("parts.0.alternatives") == "[]"
      and source.int_at("parts.0.stale.size") == 1
    expect source.int_at("parts.0.stale.0.id") == 5
    expect source.text_at("parts.0.stale.0.text") == "a creak"
    expect cy.get(thread).json_at("posts.0.available") == "false"
    expect not cy.get(thread).contains("a creak") and cy.get("/queue").int_at("total") == 1
    expect not cy.get("{post}/parts/1/subtitles?form=caption").contains("a creak")
    expect mark_read(cy, post, 5).text_at("error") == "not_available"
  })
}

test "a correction's words are checked, then its id, then who sends it, and then whether they're new"
    with scenarios {
  with_server(() => {
    studio = Studio()
    (post, cy) = (studio.post(), studio.cy)
    expect help(studio.dee, post, "caption", "Go.").body == `{"id":2}`
    expect [2, 9].map(id => correct(cy, post, id, "[missing]").status()) == [400, 400]
    expect [2, 9].map(id => correct(cy, post, id, "Go.").status()) == [403, 404]
    expect studio.correct(2, "Go. ").body == `{"id":3}`
  })
}

// ## Read marks

// Eli needs no captions, but accepts them.
const hears_with_captions = `["video","audio","caption"]`
const hears_without_captions = `["video","audio"]`

test "a correction undoes a mark from before its caption, while the reader accepts captions"
    with scenarios {
  with_server(() => {
    studio = Studio()
    (eli, post, thread) = (reader("eli", hears_with_captions), studio.post(), studio.thread)
    expect mark_read(eli, post, 1).status() == 204
    expect help(studio.dee, post, "caption", "Go.").body == `{"id":2}` and has_read(eli, thread)
    expect studio.correct(2, "Stop.").body == `{"id":3}` and not has_read(eli, thread)

    scenes.accept(eli, hears_without_captions)
    expect has_read(eli, thread)
    scenes.accept(eli, hears_with_captions)
    expect not has_read(eli, thread)
  })
}

test "a mark answers only for its own forms, and not for those of the mark that it replaces"
    with scenarios {
  with_server(() => {
    studio = Studio()
    (eli, post, thread) = (reader("eli", hears_with_captions), studio.post(), studio.thread)
    expect mark_read(eli, post, 1).status() == 204
    expect help(studio.dee, post, "caption", "Go.").body == `{"id":2}`
    expect studio.correct(2, "Stop.").body == `{"id":3}`

    expect is_refused(mark_read(eli, post, 2), 409, "changed")
    expect mark_read(eli, post, 2, hears_without_captions).status() == 204 and has_read(eli, thread)
    expect studio.correct(3, "Wait.").body == `{"id":4}` and has_read(eli, thread)
  })
}

test "a correction makes a post unread, whatever else covers the cue, and once it's withdrawn"
    with scenarios {
  with_server(() => {
    Studio { ann, cy, dee, thread, .. } = Studio()
    (eli, post) = (reader("eli", hears_with_captions), "{thread}/posts/1")
    file = "WEBVTT\n\n00:00.000 --> 00:10.000\n[music]\n\n00:04.000 --> 00:06.000\nDo open it."
    _ = scenes.send_subtitles(dee, "{post}/parts/1", "version=1&form=caption&complete=true", file)
    for member in [cy, eli, ann] { expect mark_read(member, post, 3).status() == 204 }
    expect correct(dee, post, 3, "Don't open it.").body == `{"id":4}`

    for is_restarted in [false, true] {
      if is_restarted { restart() }

      expect not has_read(cy, thread) and not has_read(eli, thread) and has_read(ann, thread)
      for member in [cy, eli] {
        expect member.get(thread).json_at("posts.0.available") == "true"
      }
    }

    late = mark_read(cy, post, 3)
    expect late.status() == 409 and late.text_at("error") == "changed"
    expect mark_read(cy, post, 4).status() == 204

    expect correct(dee, post, 4, "Don't open it.").body == `{"id":4}`
    expect has_read(cy, thread) and not has_read(eli, thread)
    expect dee.delete("{post}/alternatives/4").status() == 204
    expect has_read(cy, thread) and not has_read(eli, thread)
  })
}

test "correcting an optional part's description makes the post unread, unless it's stale"
    with scenarios {
  with_server(() => {
    Studio { ann, bo, dee, thread, .. } =
      Studio.posting(author => [text("look"), optional(screenshot(author))])
    post = "{thread}/posts/1"
    description = scenes.alternative(1, "description", "A red door.", none)
    expect dee.post("{post}/parts/2/alternatives", description).body == `{"id":2}`
    expect mark_read(bo, post, 2).status() == 204

    expect correct(dee, post, 2, "A green door.").body == `{"id":3}`
    expect bo.get(thread).json_at("posts.0.available") == "true" and not has_read(bo, thread)

    expect ann.put("{post}/parts/2", optional(screenshot(ann))).status() == 204
    expect mark_read(bo, post, 4).status() == 204
    expect correct(dee, post, 3, "A blue door.").body == `{"id":5}` and has_read(bo, thread)
  })
}

// ## The cues of a subtitle file

test "a corrected cue keeps its place, its pauses and its file, under a new id" with scenarios {
  with_server(() => {
    studio = Studio()
    (post, cy, dee) = (studio.post(), studio.cy, studio.dee)
    _ = studio.send(file_a, complete)
    expect mark_read(cy, post, 4).status() == 204
    played = studio.play().body
    corrected = studio.correct(3, "[door slams]")
    expect corrected.status() == 200 and corrected.body == `{"id":5}`

    for is_restarted in [false, true] {
      if is_restarted { restart() }

      given = json.decode<List<Given>>(studio.shown("parts.0.alternatives"))
      expect given.map(each => each.id) == [2, 5, 4]
      expect given[1].text == "[door slams]" and given[1].batch == 2
      expect pair(given[1].stretch) == (4000, 6000) and pair(given[1].covers) == (4000, 8000)
      expect studio.shown("parts.0.alternatives.1.author") == `"dee"`
      expect studio.shown("version") == "5" and studio.missing().is_empty()
      expect studio.shown("available") == "true" and studio.shown("is_read") == "false"
      expect studio.play().body == played.replace("\n3\n", "\n5\n").replace("creaks", "slams")
      expect not studio.play().contains("[missing]")
    }

    expect is_refused(mark_read(cy, post, 4), 409, "changed")
    expect mark_read(cy, post, 5).status() == 204

    expect studio.correct(3, "[door slams]").status() == 404
    expect dee.delete("{post}/alternatives/3").status() == 404
    same = studio.correct(5, "[door slams]")
    expect same.status() == 200 and same.body == `{"id":5}`
    expect studio.shown("version") == "5" and studio.shown("is_read") == "true"

    // The file goes on being known by the id that its first cue had.
    expect studio.correct(2, "Ann: It's <jammed>.").body == `{"id":6}`
    first = studio.given()[2]
    expect first.id == 6 and first.text == "Ann: It's <jammed>." and first.batch == 2
    expect pair(first.covers) == (0, 4000)
    expect dee.delete("{post}/subtitles/2").status() == 204
    expect dee.get("{post}/source").json_at("parts.0.alternatives") == "[]"
  })
}

// The ids that Cy is given, in order. The played file has to agree.
fn Studio.order(self) -> List<Int> {
  ids = json.decode<List<Given>>(@shown("parts.0.alternatives")).map(each => each.id)
  expect @play().body.lines().filter_map(line => line.to_int()) == ids
  ids
}

test "a corrected cue keeps its place among those that start together" with scenarios {
  with_server(() => {
    studio = Studio()
    times = "00:01.000 --> 00:03.000"
    _ = studio.send("WEBVTT\n\n{times}\n- Is it stuk?\n\n{times}\n- Yes.", complete)
    expect studio.correct(2, "- Is it stuck?").body == `{"id":4}`
    expect studio.order() == [4, 3]

    knock = help(studio.dee, studio.post(), "caption", "[knock]", (1000, 2000))
    expect knock.body == `{"id":5}` and studio.correct(3, "- Yes!").body == `{"id":6}`
    expect studio.correct(4, "- Is it jammed?").body == `{"id":7}` and studio.order() == [7, 6, 5]

    restart()
    expect studio.order() == [7, 6, 5]
    expect studio.in_source("alternatives").map(each => each.id) == [5, 6, 7]
  })
}

test "a stale cue that's corrected stays in its own file, and goes with it" with scenarios {
  with_server(() => {
    studio = Studio()
    (post, cy, dee) = (studio.post(), studio.cy, studio.dee)
    _ = studio.send(
      "WEBVTT\n\n00:01.000 --> 00:03.000\nOne.\n\n00:05.000 --> 00:06.000\nTwo.",
      complete,
    )
    expect studio.ann.put(studio.part(), video(studio.ann, 10_000)).status() == 204
    expect studio.correct(2, "Won.").body == `{"id":5}`
    sent = studio.send(
      scenes.one_cue("New.", scenes.ten_seconds),
      "version=5&form=caption&complete=true",
    )
    expect sent.body == `{"batch":6,"cues":1,"version":6}`

    stale = studio.in_source("stale")
    expect stale.map(each => each.id) == [3, 5] and stale.all(each => each.batch == 2)
    expect stale.map(each => pair(each.covers)) == [(5000, 10_000), (0, 5000)]
    expect mark_read(cy, post, 6).status() == 204

    expect [5, 2].map(batch => dee.delete("{post}/subtitles/{batch}").status()) == [404, 204]
    expect studio.in_source("stale").is_empty()
    expect studio.in_source("alternatives").map(each => each.id) == [6]
    expect has_read(cy, studio.thread) and studio.shown("version") == "6"
  })
}

test "a cue can be corrected in a post that has no room left" with scenarios {
  with_server(() => {
    studio = Studio(7_200_000)
    expect studio.send(two_hour_file(2000), complete).int_at("version") == 2001
    expect studio.correct(2001, "The end.").body == `{"id":2002}`
    last = studio.given()[1999]
    expect last.id == 2002 and pair(last.covers) == (7_196_900, 7_200_000)
    expect studio.shown("available") == "true"

    one_more = help(studio.dee, studio.post(), "caption", "one more")
    expect is_refused(one_more, 409, "too_many_alternatives")
  })
}

// ## Races and faults

test "a reader finds no gap while cues are corrected, and just one of two rivals wins"
    with scenarios {
  with_server(() => {
    studio = Studio()
    _ = studio.send(file_a, complete)
    (statuses, _) = simulate(
      only: [],
      () => tasks.all(
        () => tasks.map_index(3, i => studio.correct([2, 3, 3][i], "take {i}").status()),
        () => {
          for _ in 0..4 { expect studio.missing().is_empty() }
        },
      ),
    )

    expect statuses[0] == 200 and statuses[1..].sorted() == [200, 404]
    winner = if statuses[1] == 200 { "take 1" } else { "take 2" }
    expect studio.given().map(each => each.text).sorted() == ["R&D knows.", "take 0", winner]
    expect studio.shown("version") == "6"
  })
}

test "a correction that races with a replacement never covers the new clip" with scenarios {
  with_server(() => {
    studio = Studio()
    _ = studio.send(file_a, complete)
    new_clip = video(studio.ann, 10_000)
    (replaced, corrected) = simulate(
      only: [],
      () => tasks.all(
        () => studio.ann.put(studio.part(), new_clip),
        () => studio.correct(3, "[door slams]"),
      ),
    )

    expect replaced.status() == 204 and corrected.status() == 200
    expect studio.given().is_empty() and studio.missing() == [(0, 10_000)]
  })
}

test "a correction that races with its file's withdrawal leaves no cue behind" with scenarios {
  with_server(() => {
    studio = Studio()
    _ = studio.send(file_a, complete)
    (withdrawn, _) = simulate(
      only: [],
      () => tasks.all(
        () => studio.ann.delete("{studio.post()}/subtitles/2"),
        () => studio.correct(2, "It's jammed."),
      ),
    )

    expect withdrawn.status() == 204 and studio.given().is_empty()
  })
}

test "a cue has its old words or its new ones, whatever fails" with scenarios {
  with_server(() => {
    studio = Studio()
    _ = studio.send(file_a, complete)
    corrected = simulate(() => studio.correct(4, "QA knows."))
    restart()

    given = studio.given()
    expect given.size == 3 and studio.missing().is_empty()
    is_corrected = given[2].id == 5 and given[2].text == "QA knows."
    is_as_it_was = given[2].id == 4 and given[2].text == "R&D knows."
    expect is_corrected or (is_as_it_was and corrected.end is not :status(200))
  })
}
