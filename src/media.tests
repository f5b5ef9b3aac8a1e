import server/scenarios { day, hour, wait }
import ./scenes {
  blind, clip_part, deaf, image_part, reader, restart, sign_up, start_thread, text, try_posting,
  with_server,
}

test "each reader gets the tracks of a video that they accept, and the other is marked"
    with scenarios {
  with_server(() => {
    (ann, bo, cy) = (sign_up("ann"), reader("bo", blind), reader("cy", deaf))
    thread =
      start_thread(ann, [clip_part("video", scenes.upload(ann, "video/webm", "frames"), 900)])
    restart()

    part = "posts.0.parts.0"
    expect bo.get(thread).json_at("{part}.original.tracks") == `["audio"]`
    expect bo.get(thread).json_at("{part}.missing")
      == `[{"track":"video","stretch":{"start_ms":0,"end_ms":900}}]`
    expect cy.get(thread).json_at("{part}.original.tracks") == `["video"]`
    expect cy.get(thread).text_at("{part}.missing.0.track") == "audio"
    expect not ann.get(thread).contains("/files/")
    expect cy.get("/threads").int_at("threads.0.unavailable") == 1

    file = cy.get(cy.get(thread).text_at("{part}.original.url"))
    expect file.body == "frames" and file.header("content-type") == "video/webm"
  })
}

test "an upload is private until it's posted, once, by its owner and as the right kind"
    with scenarios {
  with_server(() => {
    (ann, bo) = (sign_up("ann"), sign_up("bo"))
    file = scenes.upload(ann, "image/png")
    expect bo.get("/files/{file}").status() == 404
    expect try_posting(bo, [image_part(file)]).text_at("error") == "no_such_upload"
    expect try_posting(ann, [clip_part("audio", file, 5)]).text_at("error") == "wrong_kind"
    expect try_posting(ann, [image_part(file), image_part(file)]).status() == 400
    expect try_posting(ann, [text("look"), image_part(file)]).status() == 201
    expect try_posting(ann, [image_part(file)]).text_at("error") == "no_such_upload"
    expect bo.get("/files/{file}").status() == 200
  })
}

test "an empty file, or one that isn't media, is refused" with scenarios {
  with_server(() => {
    ann = sign_up("ann")
    for (media_type, contents) in [("text/html", "<p>"), ("image/png", "")] {
      client = ann.with_header("content-type", media_type)
      expect client.call_with_bytes("POST", "/files", contents).status() == 400
    }
  })
}

test "an upload that isn't posted within a day expires, and later ones can be posted"
    with scenarios {
  with_server(() => {
    ann = sign_up("ann")
    forgotten = scenes.upload(ann, "image/png")
    wait(day + 1s)
    (first, second) = (scenes.upload(ann, "image/png"), scenes.upload(ann, "image/png"))
    expect try_posting(ann, [image_part(forgotten)]).status() == 400
    expect try_posting(ann, [image_part(first), image_part(second)]).status() == 201
  })
}

test "an upload can be posted for a day, across a restart, and is then deleted unless it was"
    with scenarios {
  with_server(() => {
    ann = sign_up("ann")
    (posted, forgotten) = (scenes.upload(ann, "image/png"), scenes.upload(ann, "image/png"))
    wait(day - 1m)
    expect try_posting(ann, [image_part(posted)]).status() == 201
    restart()

    wait(2m)
    expect try_posting(ann, [image_part(forgotten)]).text_at("error") == "no_such_upload"
    expect ann.get("/files/{posted}").body == "bytes"
  })
}

// As when a script uploads each frame of a recording, and only a few are posted.
test "a member can upload again after leaving thousands of uploads unposted" with scenarios {
  set_time_limit(20m)
  with_server(() => {
    ann = sign_up("ann")
    for _ in 0..12_000 { _ = scenes.upload(ann, "image/png") }
    wait(day + hour)
    expect try_posting(ann, [scenes.screenshot(ann)]).status() == 201
  })
}
