import tasks
import server/scenarios
import ./scenes { is_refused, one_cue, restart, ten_seconds, video, with_server }
import ./studio { complete, file_a, pair, plain, Studio, two_hour_file }

const played_a = """
  WEBVTT

  00:00:00.000 --> 00:00:01.000
  [missing]

  2
  00:00:01.000 --> 00:00:03.000
  Ann: It's stuck.

  00:00:03.000 --> 00:00:04.000
  [missing]

  3
  00:00:04.000 --> 00:00:06.000
  [door creaks]

  00:00:06.000 --> 00:00:08.000
  [missing]

  4
  00:00:08.000 --> 00:00:10.000
  R&amp;D knows.

  """

const words_of_a: List<Text> = ["Ann: It's stuck.", "[door creaks]", "R&D knows."]
const stretches_of_a: List<(Int, Int)?> = [(1000, 3000), (4000, 6000), (8000, 10_000)]

const overlapping = "\u{feff}"
  + """
    WEBVTT - take 2

    NOTE The door's cues
    overlap.

    third
    00:05.000 --> 00:07.000 align:start
    - Push.
    - I am!

    first
    00:02.000 --> 00:04.000 align:start
    It's stuck.

    7
    00:02.000 --> 00:07.000 align:start
    [rattling]

    """.replace("\n", "\r\n")

fn Studio.is_untouched(self) -> Bool { @shown("version") == "1" and @given().is_empty() }

// Whether the file is refused for the block that starts at this line, and nothing is saved.
fn Studio.refuses(self, file: Str, line: Int, query: Str = complete) -> Bool {
  reply = @send(file, query)
  is_refused(reply, 400, "bad_subtitles")
    and reply.text_at("message").contains("line {line} ")
    and @is_untouched()
}

// ## Sending

test "each cue of a file becomes an alternative, and its pauses are missing" with scenarios {
  with_server(() => {
    studio = Studio()
    sent = studio.send(file_a)
    expect sent.status() == 201 and sent.body == `{"batch":2,"cues":3,"version":4}`

    given = studio.given()
    expect given.map(each => each.id) == [2, 3, 4]
    expect given.all(each => each.batch == 2 and each.covers is none)
    expect given.map(each => each.text) == words_of_a
    expect given.map(each => pair(each.stretch)) == stretches_of_a
    expect studio.shown("available") == "false" and studio.shown("version") == "4"
    expect studio.missing() == [(0, 1000), (3000, 4000), (6000, 8000)]
  })
}

test "a bad file is refused with its first bad block's line, and saves nothing" with scenarios {
  with_server(() => {
    studio = Studio()
    short = studio.in_new_thread(video(studio.ann, 8000))
    for (to, file, message) in [
      (studio, file_a.replace("04.000 --> 00:06.000", "06.000 --> 00:04.000"), "line 6"),
      (studio, file_a.replace("[door creaks]", "<i></i>"), "line 6"),
      (studio, file_a.replace("[door creaks]", "1 < 2"), "line 6"),
      (short, file_a, "line 9"),
      (studio, file_a.replace("WEBVTT\n", ""), "line 1"),
      (studio, "", "line 1"),
      (studio, "WEBVTT", "no cue"),
    ] {
      reply = to.send(file)
      expect is_refused(reply, 400, "bad_subtitles") and reply.text_at("message").contains(message)
      expect to.is_untouched()
    }
  })
}

test "a mistyped cue isn't lost in the header or a note" with scenarios {
  with_server(() => {
    studio = Studio()
    last_cue = "\n\n00:04.000 --> 00:06.000\n[door creaks]\n"
    for (start_of_file, line) in [
      ("WEBVTT\n00:01,000 --> 00:03,000", 1),
      ("WEBVTT\n0:01.000 --> 0:03.000", 1),
      ("WEBVTT\n\nNOTE check\n00:01,000 --> 00:03,000", 3),
      ("WEBVTT\n\nSTYLE\n00:01,000 --> 00:03,000", 3),
    ] {
      file = "{start_of_file}\nDo not open it.{last_cue}"
      expect studio.refuses(file, line) and studio.refuses(file, line, plain)
    }

    sent = studio.send("WEBVTT\nKind: captions{last_cue}", complete)
    expect sent.status() == 201 and sent.body == `{"batch":2,"cues":1,"version":2}`
  })
}

test "a cue that says nothing but its speaker's name doesn't close a gap" with scenarios {
  with_server(() => {
    studio = Studio()
    for words in ["<v Ann>[missing]", "<v Ann></v>", "[missing]\u{200b}"] {
      expect studio.refuses(one_cue(words, ten_seconds), 3)
    }

    expect studio.send(one_cue("<v Ann>[missing] texture", ten_seconds), complete).status() == 201
    expect studio.given()[0].text == "Ann: [missing] texture"
  })
}

test "a speaker's name counts toward a cue's 10,000 bytes" with scenarios {
  with_server(() => {
    studio = Studio()
    words = "<v Ann>" + "a".repeat(9_995)
    expect studio.refuses(one_cue(words + "a", ten_seconds), 3)
    expect studio.send(one_cue(words, ten_seconds), complete).status() == 201
    expect studio.given()[0].text.size == 10_000
  })
}

test "a speaker's [missing] is skipped, and one with an invisible character can't be added"
    with scenarios {
  with_server(() => {
    studio = Studio()
    file = "WEBVTT\n\n00:00.000 --> 00:04.000\n<v Ann>[missing]\n\n00:04.000 --> 00:10.000\nGo."
    expect studio.send(file).body == `{"batch":2,"cues":1,"version":2}`
    expect studio.missing() == [(0, 4000)]

    expect scenes.help(studio.dee, studio.post(), "caption", "[missing]\u{200b}").status() == 400
    expect studio.correct(2, "[missing]\u{200b}").status() == 400
    expect studio.shown("version") == "2"
  })
}

test "words between < and > aren't taken for a tag" with scenarios {
  with_server(() => {
    studio = Studio()
    for words in [
      "Press <Enter> to open.",
      "x < 3 and y > 2",
      "Turn<br>left",
      "Press <B> to jump.",
      "Yes, <i think so>",
    ] {
      expect studio.refuses(one_cue(words, ten_seconds), 3)
    }

    tagged = "<v.loud Ann><c.red>Press</c> <00:01.000><lang en><b>&lt;Enter&gt;</b></lang></v>"
    expect studio.send(one_cue(tagged, ten_seconds), complete).status() == 201
    expect studio.given()[0].text == "Ann: Press <Enter>"
  })
}

test "only a clip that suits the form has subtitles" with scenarios {
  with_server(() => {
    studio = Studio()
    silent = scenes.clip_part("silent_video", scenes.upload(studio.ann, "video/webm"), 10_000)
    for (part, form) in [
      (scenes.screenshot(studio.ann), "description"),
      (silent, "caption"),
      (scenes.text("hello"), "transcript"),
    ] {
      other = studio.in_new_thread(part)
      expect is_refused(other.send(file_a, "version=1&form={form}"), 400, "unsuited_form")
      expect is_refused(other.play(form), 400, "unsuited_form")
    }
  })
}

test "a file needs a part, a version, a form and its type, and has up to 1 MiB" with scenarios {
  with_server(() => {
    studio = Studio()
    expect scenes.send_subtitles(studio.dee, "{studio.post()}/parts/2", plain, file_a).status()
      == 404
    expect is_refused(studio.send(file_a, "version=2&form=caption"), 400, "no_such_version")
    for query in ["version=1", "form=caption", "version=1&form=audio", "{plain}&complete=perhaps"] {
      expect studio.send(file_a, query).status() == 400
    }

    path = "{studio.part()}/subtitles?{plain}"
    expect studio.dee.post(path, file_a, :text).status() == 415

    largest = "{file_a}\nNOTE ".pad_end(1 << 20, 'x')
    expect studio.send(largest + "x").status() == 413 and studio.is_untouched()
    typed = studio.dee.with_header("content-type", "Text/VTT; charset=utf-8")
    expect typed.call_with_bytes("POST", path, largest).status() == 201
  })
}

test "a file's type is checked, then its version, then its form, and then what it says"
    with scenarios {
  with_server(() => {
    studio = Studio()
    of_version_2 = "version=2&form=caption&complete=true"
    expect studio.dee.post("{studio.part()}/subtitles?{of_version_2}", "hello", :text).status()
      == 415
    expect is_refused(studio.send("hello", of_version_2), 400, "no_such_version")
    expect is_refused(studio.send("hello", complete), 400, "bad_subtitles")

    silent = scenes.clip_part("silent_video", scenes.upload(studio.ann, "video/webm"), 10_000)
    expect studio.ann.put(studio.part(), silent).status() == 204
    expect is_refused(studio.send("hello", complete), 409, "replaced")
    expect is_refused(studio.send("hello", of_version_2), 400, "unsuited_form")
  })
}

test "files that are sent at once each get consecutive ids" with scenarios {
  with_server(() => {
    studio = Studio()
    helpers = [studio.ann, studio.bo, studio.dee]
    batches = simulate(only: [], () => tasks.map_index(3, i => {
      scenes.send_subtitles(helpers[i], studio.part(), plain, file_a).int_at("batch")
    }))

    expect batches.sorted() == [2, 5, 8] and studio.given().size == 9
    for i, each in studio.given() {
      expect each.id == i + 2 and each.batch == 2 + i / 3 * 3 and each.text == words_of_a[i % 3]
    }
  })
}

test "a file is saved whole or not at all, whatever fails" with scenarios {
  with_server(() => {
    studio = Studio()
    sent = simulate(() => studio.send(file_a))
    restart()

    is_whole = studio.given().map(each => each.text) == words_of_a
    expect is_whole or (studio.is_untouched() and sent.end is not :status(201))
  })
}

// ## Pauses

test "a complete file's cues cover their pauses, until they're withdrawn" with scenarios {
  with_server(() => {
    studio = Studio()
    (post, cy, dee) = (studio.post(), studio.cy, studio.dee)
    expect studio.send(file_a, complete).status() == 201
    expect studio.given().map(each => pair(each.stretch)) == stretches_of_a
    expect studio.given().map(each => pair(each.covers))
      == [(0, 4000), (4000, 8000), (8000, 10_000)]
    expect studio.shown("available") == "true" and scenes.mark_read(cy, post, 4).status() == 204
    expect studio.shown("is_read") == "true" and not studio.play().contains("[missing]")
    queue = dee.get("/queue")
    expect queue.int_at("total") == 1 and queue.text_at("gaps.0.track") == "video"
    expect queue.int_at("gaps.0.readers") == 1

    expect dee.delete("{post}/alternatives/3").status() == 204
    expect studio.shown("available") == "false" and studio.shown("is_read") == "false"
    expect studio.missing() == [(4000, 8000)] and studio.play().body.count("[missing]") == 1
    expect studio.play().body.contains("\n\n00:00:04.000 --> 00:00:08.000\n[missing]\n")
    expect dee.get("/queue").json_at("gaps.1.remedies")
      == `[{"form":"caption","readers":1,"stretches":[{"start_ms":4000,"end_ms":8000}]}]`

    batch = "{post}/subtitles/2"
    expect cy.delete(batch).status() == 403 and studio.given().size == 2
    expect studio.ann.delete(batch).status() == 204 and studio.ann.delete(batch).status() == 404
    expect studio.shown("version") == "4" and studio.missing() == [(0, 10_000)]
  })
}

test "a pause that two cues could have goes to the first in the file" with scenarios {
  with_server(() => {
    studio = Studio()
    expect studio.send(overlapping, complete).status() == 201
    expect studio.given().map(each => pair(each.covers))
      == [(5000, 10_000), (0, 4000), (2000, 7000)]
    expect studio.given()[0].text == "- Push.\n- I am!"
    expect studio.play().body.lines().filter_map(line => line.to_int()) == [3, 4, 2]
  })
}

test "a cue is given in the order that it plays, wherever its pauses start" with scenarios {
  with_server(() => {
    studio = Studio()
    _ = studio.send(file_a, complete)
    _ = scenes.help(studio.dee, studio.post(), "caption", "[a cough]", (500, 600))
    expect studio.shown("parts.0.alternatives.0.id") == "5"
  })
}

test "a complete file covers nothing of the clip that replaces its own" with scenarios {
  with_server(() => {
    studio = Studio()
    _ = studio.send(file_a, complete)
    expect studio.ann.put(studio.part(), video(studio.ann, 10_000)).status() == 204
    expect studio.given().is_empty() and studio.missing() == [(0, 10_000)]
    expect studio.play().body == "WEBVTT\n\n00:00:00.000 --> 00:00:10.000\n[missing]\n"
    expect is_refused(studio.send(file_a, "version=4&form=caption"), 409, "replaced")

    expect studio.in_source("stale").map(each => each.id) == [2, 3, 4]
    expect scenes.log_in("admin").delete("{studio.post()}/subtitles/2").status() == 204
    expect studio.dee.get("{studio.post()}/source").json_at("parts.0.stale") == "[]"
  })
}

test "a complete file that races with a replacement never covers the new clip" with scenarios {
  with_server(() => {
    studio = Studio()
    new_clip = video(studio.ann, 10_000)
    (replaced, _) = simulate(
      only: [],
      () => tasks.all(
        () => studio.ann.put(studio.part(), new_clip),
        () => studio.send(file_a, complete),
      ),
    )

    expect replaced.status() == 204 and studio.missing() == [(0, 10_000)]
  })
}

test "a two-hour file outlasts a restart, and the next needs room for all its cues" with scenarios {
  with_server(() => {
    studio = Studio(7_200_000)
    expect studio.send(two_hour_file(1998), complete).body
      == `{"batch":2,"cues":1998,"version":1999}`
    expect studio.shown("available") == "true"

    restart()
    last = studio.given()[1997]
    expect last.id == 1999 and last.batch == 2 and pair(last.covers) == (7_189_700, 7_200_000)
    expect studio.shown("available") == "true"

    expect is_refused(studio.send(file_a), 409, "too_many_alternatives")
    expect studio.shown("version") == "1999" and studio.given().size == 1998
    expect studio.dee.delete("{studio.post()}/alternatives/2").status() == 204
    expect studio.send(file_a).body == `{"batch":2000,"cues":3,"version":2002}`
  })
}

// ## Withdrawing

test "a helper withdraws what's left of one file, and nothing else" with scenarios {
  with_server(() => {
    studio = Studio()
    (post, dee) = (studio.post(), studio.dee)
    for _ in 0..2 { _ = studio.send(file_a) }
    expect scenes.help(dee, post, "caption", "by itself").int_at("id") == 8
    for other in [1, 3, 8] {
      expect dee.delete("{post}/subtitles/{other}").status() == 404
    }

    expect dee.delete("{post}/alternatives/2").status() == 204
    expect dee.delete("{post}/subtitles/2").status() == 204
    expect studio.given().map(each => each.id) == [5, 6, 7, 8]
  })
}

test "of three who withdraw one file at once, just one does" with scenarios {
  with_server(() => {
    studio = Studio()
    _ = studio.send(file_a)
    withdrawers = [scenes.log_in("admin"), studio.ann, studio.dee]
    statuses = simulate(only: [], () => tasks.map_index(3, i => {
      withdrawers[i].delete("{studio.post()}/subtitles/2").status()
    }))

    expect statuses.sorted() == [204, 404, 404] and studio.given().is_empty()
  })
}

// ## Playing

test "any member can play a part's captions, with what's missing marked" with scenarios {
  with_server(() => {
    studio = Studio()
    _ = studio.send(file_a)
    _ = scenes.help(studio.dee, studio.post(), "transcript", "in another form")
    played = studio.play()
    expect played.body == played_a and played.header("content-type") == "text/vtt"

    expect scenarios.anonymous().get("{studio.part()}/subtitles?form=caption").status() == 401
    expect studio.bo.get("{studio.post()}/parts/2/subtitles?form=caption").status() == 404
  })
}

test "a played file can be sent to another clip, but not as complete" with scenarios {
  with_server(() => {
    studio = Studio()
    refused = studio.send(played_a, complete)
    expect is_refused(refused, 400, "bad_subtitles")
      and refused.text_at("message").contains("line 3")
    expect studio.is_untouched()

    expect studio.send(played_a).int_at("cues") == 3
    expect studio.given().map(each => each.text) == words_of_a
    expect studio.given().map(each => pair(each.stretch)) == stretches_of_a
  })
}

test "a character reference reaches readers and players as its character" with scenarios {
  with_server(() => {
    studio = Studio()
    for (sent, saved, played) in [
      (
        "It&#39;s &quot;stuck&quot; at the caf&eacute;&#x21;",
        `It's "stuck" at the café!`,
        `It's "stuck" at the café!`,
      ),
      (
        "R&D &amp;lt; &nosuch; &copy 2",
        "R&D &lt; &nosuch; &copy 2",
        "R&amp;D &amp;lt; &amp;nosuch; &amp;copy 2",
      ),
    ] {
      first = studio.in_new_thread(video(studio.ann, 10_000))
      expect first.send(one_cue(sent, ten_seconds), complete).status() == 201
        and first.given()[0].text == saved
      file = first.play().body
      expect file == "WEBVTT\n\n2\n00:00:00.000 --> 00:00:10.000\n{played}\n"

      second = studio.in_new_thread(video(studio.ann, 10_000))
      expect second.send(file, complete).status() == 201 and second.given()[0].text == saved
    }

    expect studio.refuses(one_cue("&lrm;", ten_seconds), 3)
      and studio.refuses(one_cue("&#91;missing&rsqb;", ten_seconds), 3)
  })
}

test "a caption that was added by itself is played, and its words can't add a cue" with scenarios {
  with_server(() => {
    studio = Studio()
    _ = scenes.help(studio.dee, studio.post(), "caption", "a --> b\r\n\r\n<c>")
    expect not studio.shown("parts.0.alternatives.0").contains("batch")
    expect studio.play().body
      == "WEBVTT\n\n2\n00:00:00.000 --> 00:00:10.000\na --&gt; b\n&lt;c&gt;\n"
  })
}
