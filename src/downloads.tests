// Tests of what GET /files/:id sends.
import server/scenarios { TestClient, anonymous }
import ./scenes { clip_part, reader, sees_and_hears, start_thread, with_server }

// Returns the paths of the post and of its file.
fn post_video(author: TestClient, contents: Str) -> (Text, Text) {
  file = scenes.upload(author, "video/webm", contents)
  ("{start_thread(author, [clip_part("video", file, 1000)])}/posts/1", "/files/{file}")
}

test "a player can seek in a clip" with scenarios {
  with_server(() => {
    (ann, bo) = (reader("ann", sees_and_hears), reader("bo", `["audio","description"]`))
    (_, file) = post_video(ann, "0123456789")
    for (asked, bytes, sent) in [
      ("0-3", "0123", "0-3"),
      ("4-", "456789", "4-9"),
      ("-3", "789", "7-9"),
      ("8-99", "89", "8-9"),
    ] {
      reply = bo.with_header("range", "bytes={asked}").get(file)
      expect reply.status() == 206 and reply.body == bytes
      expect reply.header("content-range") == "bytes {sent}/10"
    }

    past_the_end = bo.with_header("range", "bytes=10-").get(file)
    expect past_the_end.status() == 416 and past_the_end.header("content-range") == "bytes */10"
  })
}

test "the whole file is sent for no range, for several, and for a range of another file"
    with scenarios {
  with_server(() => {
    (ann, bo) = (reader("ann", sees_and_hears), reader("bo", `["audio","description"]`))
    (_, file) = post_video(ann, "0123456789")
    for client in [
      bo,
      bo.with_header("range", "bytes=0-1,4-5"),
      bo.with_header("range", "bytes=4-").with_header("if-range", `"x"`),
    ] {
      reply = client.get(file)
      expect reply.status() == 200 and reply.body == "0123456789"
    }
  })
}

test "a range is only for members, and of a file that's in a post" with scenarios {
  with_server(() => {
    ann = reader("ann", sees_and_hears)
    player = reader("bo", `["audio","description"]`).with_header("range", "bytes=0-3")
    (post, file) = post_video(ann, "0123456789")
    expect anonymous().with_header("range", "bytes=0-3").get(file).status() == 401
    expect player.get("/files/{scenes.upload(ann, "video/webm")}").status() == 404

    expect ann.put("{post}/parts/1", scenes.video(ann, 1000)).status() == 204
    expect player.get(file).status() == 404
  })
}
