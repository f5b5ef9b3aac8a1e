import tasks
import server/scenarios
import ./scenes {
  blind, deaf, help, log_in, optional, reader, screenshot, sign_up, sound, start_thread, text,
  with_server,
}
import ./studio { Studio }

test "a clip is available once it's all covered in forms that the reader accepts" with scenarios {
  with_server(() => {
    (ann, bo, cy) = (sign_up("ann"), sign_up("bo"), reader("cy", deaf))
    thread = start_thread(ann, [sound(ann, 1000)])
    post = "{thread}/posts/1"
    expect help(bo, post, "transcript", "all of it").status() == 201
    expect help(bo, post, "caption", "the end", (501, 1000)).status() == 201
    expect help(ann, post, "caption", "the start", (0, 500)).status() == 201

    seen = cy.get(thread)
    expect seen.json_at("posts.0.available") == "false" and not seen.contains("all of it")
    expect seen.json_at("posts.0.parts.0.missing")
      == `[{"track":"audio","stretch":{"start_ms":500,"end_ms":501}}]`
    expect seen.text_at("posts.0.parts.0.alternatives.0.text") == "the start"
    expect seen.text_at("posts.0.parts.0.alternatives.1.author") == "bo"

    expect help(bo, post, "description", "a click", (500, 501)).status() == 201
    expect cy.get(thread).json_at("posts.0.available") == "true"
    expect cy.get(thread).json_at("posts.0.parts.0.missing") == "[]"
  })
}

test "an alternative that doesn't fit its part is refused" with scenarios {
  with_server(() => {
    ann = sign_up("ann")
    [words, picture, clip] = [text("hello"), screenshot(ann), sound(ann, 1000)].map(
      part => "{start_thread(ann, [part])}/posts/1"
    ) else panic("three threads")
    expect help(ann, words, "description", "a").text_at("error") == "unsuited_form"
    expect help(ann, picture, "caption", "a").text_at("error") == "unsuited_form"
    expect help(ann, picture, "description", "a", (0, 1)).text_at("error") == "bad_stretch"
    expect help(ann, clip, "caption", " ").status() == 400
    for stretch in [(0, 1001), (5, 5), (6, 5), (-1, 5)] {
      expect help(ann, clip, "caption", "a", stretch).status() == 400
    }
  })
}

test "an alternative can be withdrawn by its helper or the post's author" with scenarios {
  with_server(() => {
    (ann, bo, cy) = (sign_up("ann"), sign_up("bo"), reader("cy", blind))
    thread = start_thread(ann, [screenshot(ann)])
    for withdrawer in [ann, bo] {
      id = help(bo, "{thread}/posts/1", "description", "a door").int_at("id")
      path = "{thread}/posts/1/alternatives/{id}"
      expect cy.delete(path).status() == 403
      expect cy.get(thread).json_at("posts.0.available") == "true"
      expect withdrawer.delete(path).status() == 204 and withdrawer.delete(path).status() == 404
      expect cy.get(thread).json_at("posts.0.parts.0.missing") == `[{"track":"image"}]`
    }
  })
}

test "the admin can withdraw a description whose helper and author have left, but can't edit a post"
    with scenarios {
  with_server(() => {
    Studio { bo, cy, dee, thread, .. } = Studio.with_screenshot()
    (admin, post) = (log_in("admin"), "{thread}/posts/1")
    expect help(dee, post, "description", "x").int_at("id") == 2
    expect scenes.mark_read(bo, post, 2).status() == 204
    expect cy.delete("{post}/alternatives/2").status() == 403
    expect admin.put("{post}/parts/1", text("a door")).status() == 403
    expect bo.get(thread).json_at("posts.0.available") == "true"
    expect bo.get(thread).json_at("posts.0.is_read") == "true"

    for name in ["ann", "dee"] { expect admin.delete("/members/{name}").status() == 204 }
    expect admin.delete("{post}/alternatives/2").status() == 204
    seen = bo.get(thread)
    expect seen.int_at("posts.0.version") == 2
    expect seen.json_at("posts.0.available") == "false"
      and seen.json_at("posts.0.is_read") == "false"
    expect seen.json_at("posts.0.parts.0.missing") == `[{"track":"image"}]`
    expect bo.get("/queue").int_at("total") == 1 and bo.get("/queue").int_at("gaps.0.readers") == 1
    expect admin.delete("{post}/alternatives/2").status() == 404
  })
}

test "of three who withdraw one stale alternative at once, just one does" with scenarios {
  with_server(() => {
    (ann, bo) = (sign_up("ann"), sign_up("bo"))
    post = "{start_thread(ann, [screenshot(ann)])}/posts/1"
    for _ in 0..2 { _ = help(bo, post, "description", "a door") }
    expect ann.put("{post}/parts/1", screenshot(ann)).status() == 204

    withdrawers = [log_in("admin"), ann, bo]
    statuses = simulate(only: [], () => tasks.map_index(3, i => {
      withdrawers[i].delete("{post}/alternatives/2").status()
    }))

    expect statuses.sorted() == [204, 404, 404]
    expect ann.get("{post}/source").int_at("parts.0.stale.size") == 1
  })
}

test "helpers who caption one clip at once all count" with scenarios {
  with_server(() => {
    helpers = [reader("ann", deaf), sign_up("bo"), sign_up("cy")]
    thread = start_thread(helpers[0], [sound(helpers[0], 3)])
    ids = simulate(only: [], () => tasks.map_index(3, i => {
      help(helpers[i], "{thread}/posts/1", "caption", "line {i}", (i, i + 1)).int_at("id")
    }))

    expect ids.sorted() == [2, 3, 4]
    expect helpers[0].get(thread).json_at("posts.0.available") == "true"
  })
}

test "replacing a clip makes its alternatives stale, and deletes its file" with scenarios {
  with_server(() => {
    (ann, bo, cy) = (sign_up("ann"), sign_up("bo"), reader("cy", deaf))
    thread = start_thread(ann, [sound(ann, 1000)])
    post = "{thread}/posts/1"
    old_file = "/files/{bo.get("{post}/source").text_at("parts.0.file")}"
    expect help(bo, post, "caption", "a creak").status() == 201
    expect bo.put("{post}/parts/1", sound(bo, 1000)).status() == 403
    expect ann.put("{post}/parts/1", sound(ann, 1000)).status() == 204

    expect cy.get(thread).json_at("posts.0.available") == "false"
    expect not cy.get(thread).contains("a creak") and bo.get(old_file).status() == 404
    expect bo.get("{post}/source").text_at("parts.0.stale.0.text") == "a creak"

    // Bo was still working on the first clip.
    late = `{"version":2,"form":"caption","text":"a long creak"}`
    expect bo.post("{post}/parts/1/alternatives", late).text_at("error") == "replaced"
    expect bo.post("{post}/parts/1/alternatives", late.replace("2", "4")).status() == 400

    expect help(bo, post, "caption", "a slam").status() == 201
    expect cy.get(thread).json_at("posts.0.available") == "true"
  })
}

test "a part can keep its file, and only new content makes alternatives stale" with scenarios {
  with_server(() => {
    ann = reader("ann", deaf)
    file = scenes.upload(ann, "audio/ogg")
    clip = scenes.clip_part("audio", file, 1000)
    thread = start_thread(ann, [clip, text("listen")])
    part = "{thread}/posts/1/parts/1"
    expect help(ann, "{thread}/posts/1", "caption", "a creak").status() == 201
    for same in [clip, optional(clip), clip] {
      expect ann.put(part, same).status() == 204 and ann.get(thread).contains("a creak")
    }

    expect ann.put(part, scenes.image_part(file)).text_at("error") == "wrong_kind"
    expect ann.put(part, scenes.clip_part("audio", file, 900)).status() == 204
    expect not ann.get(thread).contains("a creak") and ann.get("/files/{file}").status() == 200
  })
}

test "a caption that races with a replacement never covers the new clip" with scenarios {
  with_server(() => {
    (ann, bo) = (reader("ann", deaf), sign_up("bo"))
    thread = start_thread(ann, [sound(ann, 1000)])
    (part, new_clip) = ("{thread}/posts/1/parts/1", sound(ann, 1000))
    (replaced, _) = simulate(
      only: [],
      () => tasks.all(
        () => ann.put(part, new_clip),
        () => bo.post("{part}/alternatives", `{"version":1,"form":"caption","text":"a creak"}`),
      ),
    )

    expect replaced.status() == 204 and ann.get(thread).json_at("posts.0.available") == "false"
  })
}

test "each part of a post has its own alternatives, and is replaced by itself" with scenarios {
  with_server(() => {
    ann = reader("ann", blind)
    thread = start_thread(ann, [screenshot(ann), screenshot(ann)])
    post = "{thread}/posts/1"
    _ = help(ann, post, "description", "before")
    expect ann.get(thread).json_at("posts.0.available") == "false"
    expect ann.get("/queue").int_at("gaps.0.part") == 2

    after = `{"version":1,"form":"description","text":"after"}`
    id = ann.post("{post}/parts/2/alternatives", after).int_at("id")
    expect ann.get(thread).json_at("posts.0.available") == "true"

    expect ann.put("{post}/parts/1", screenshot(ann)).status() == 204
    expect ann.get(thread).text_at("posts.0.parts.1.alternatives.0.text") == "after"
    expect ann.get("/queue").int_at("total") == 1 and ann.get("/queue").int_at("gaps.0.part") == 1

    expect ann.delete("{post}/alternatives/{id}").status() == 204
    expect ann.get("/queue").int_at("total") == 2
  })
}

test "a description with nothing in it to read doesn't close a gap" with scenarios {
  with_server(() => {
    (ann, bo) = (sign_up("ann"), reader("bo", blind))
    thread = start_thread(ann, [screenshot(ann)])

    // The first is all that's in an empty file from Notepad, and the second is a pasted picture.
    for nothing in ["\u{feff}", "\u{fffc}", "\u{200b}\n", "\u{0}", "\u{2800}"] {
      expect help(ann, "{thread}/posts/1", "description", nothing).status() == 400
    }

    expect bo.get(thread).json_at("posts.0.available") == "false"
    expect ann.get("/queue").int_at("total") == 1
  })
}

test "an alternative can't say only [missing], though a post can" with scenarios {
  with_server(() => {
    (ann, dee) = (sign_up("ann"), sign_up("dee"))
    post = "{start_thread(ann, [scenes.video(ann, 10_000), text("[missing]")])}/posts/1"
    blank = help(dee, post, "caption", "  ")
    for mark in [" [missing]\n", "[missing]", "\u{a0}[missing]\u{3000}"] {
      refused = help(dee, post, "caption", mark)
      expect refused.status() == 400 and refused.text_at("error") == blank.text_at("error")
    }

    expect dee.get("{post}/source").int_at("version") == 1
    added = help(dee, post, "caption", "[missing] texture on the door")
    expect added.status() == 201 and added.body == `{"id":2}`
  })
}

test "a stale alternative keeps the stretch that it was written for, or has none" with scenarios {
  with_server(() => {
    ann = sign_up("ann")
    post = "{start_thread(ann, [screenshot(ann)])}/posts/1"
    _ = help(ann, post, "description", "a door")
    expect ann.put("{post}/parts/1", sound(ann, 1000)).status() == 204
    expect not ann.get("{post}/source").json_at("parts.0.stale.0").contains("stretch")

    _ = help(ann, post, "caption", "a creak", (100, 300))
    expect ann.put("{post}/parts/1", screenshot(ann)).status() == 204
    expect ann.get("{post}/source").json_at("parts.0.stale.1.stretch")
      == `{"start_ms":100,"end_ms":300}`
  })
}
