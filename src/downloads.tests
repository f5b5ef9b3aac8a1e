// Tests of what GET /files/:id sends.
import server/scenarios { TestClient, anonymous }
import ./scenes { clip_part, image_part, start_thread, with_server }
import ./studio { Studio }

// Returns the paths of the post and of its file.
fn post_video(author: TestClient, contents: [u8]) -> (Text, Text) {
  file = scenes.upload(author, "video/webm", contents)
  ("{start_thread(author, [clip_part("video", file, 1000)])}/posts/1", "/files/{file}")
}

// Returns a client that sends this file's ETag as If-Range, as README.md shows.
fn seeking_in(client: TestClient, file: Str) -> TestClient {
  client.with_header("if-range", client.call("HEAD", file, "").header("etag"))
}

test "a player that sends If-Range can seek in a clip" with scenarios {
  with_server(() => {
    Studio { ann, bo, .. } = Studio()
    (_, file) = post_video(ann, "0123456789")
    player = seeking_in(bo, file)
    for (asked, bytes, sent) in [
      ("0-3", "0123", "0-3"),
      ("4-", "456789", "4-9"),
      ("-3", "789", "7-9"),
      ("8-99", "89", "8-9"),
    ] {
      reply = player.with_header("range", "bytes={asked}").get(file)
      expect reply.status() == 206 and reply.body == bytes
      expect reply.header("content-range") == "bytes {sent}/10"
    }

    past_the_end = player.with_header("range", "bytes=10-").get(file)
    expect past_the_end.status() == 416 and past_the_end.header("content-range") == "bytes */10"
  })
}

test "the whole file is sent for no range, for several, and for a range of another file"
    with scenarios {
  with_server(() => {
    Studio { ann, bo, .. } = Studio()
    (_, file) = post_video(ann, "0123456789")
    for client in [
      bo,
      bo.with_header("range", "bytes=0-1,4-5"),
      seeking_in(bo, file).with_header("range", "bytes=0-1,4-5"),
      bo.with_header("range", "bytes=4-").with_header("if-range", `"x"`),
    ] {
      reply = client.get(file)
      expect reply.status() == 200 and reply.body == "0123456789"
    }
  })
}

test "a range is only for members, and of a file that's in a post" with scenarios {
  with_server(() => {
    Studio { ann, bo, .. } = Studio()
    (post, file) = post_video(ann, "0123456789")
    player = seeking_in(bo, file).with_header("range", "bytes=0-3")
    expect anonymous().with_header("range", "bytes=0-3").get(file).status() == 401
    expect player.get("/files/{scenes.upload(ann, "video/webm")}").status() == 404

    expect ann.put("{post}/parts/1", scenes.video(ann, 1000)).status() == 204
    expect player.get(file).status() == 404
  })
}

type Offset = Int where 0 <= it <= 40
type Contents = List<u8> where 1 <= it.size <= 30
type Range = between(Offset, Offset) | from(Offset) | last(Offset)

fn Range.header(self) -> Text {
  match self {
    :between(a, b) => "bytes={min(a, b)}-{max(a, b)}"
    :from(first) => "bytes={first}-"
    :last(count) => "bytes=-{count}"
  }
}

fn Range.asks_for(self, at: Int, size: Int) -> Bool {
  match self {
    :between(a, b) => min(a, b) <= at <= max(a, b)
    :from(first) => at >= first
    :last(count) => at >= size - count
  }
}

test "a range gives exactly those bytes with If-Range, and the whole file without" (
  contents: Contents,
  ranges: List<Range>,
) with scenarios {
  with_server(() => {
    ann = scenes.sign_up("ann")
    (_, file) = post_video(ann, contents)
    player = seeking_in(ann, file)
    for range in ranges {
      asked =
        List.filled_by(contents.size, at => at).filter(at => range.asks_for(at, contents.size))
      reply = player.with_header("range", range.header()).get(file)
      if asked.is_empty() {
        expect reply.status() == 416
        expect reply.header("content-range") == "bytes */{contents.size}"
      } else {
        expect reply.status() == 206 and reply.bytes() == asked.map(at => contents[at])
        expect reply.header("content-range")
          == "bytes {asked[0]}-{asked[asked.size - 1]}/{contents.size}"
      }

      plain = ann.with_header("range", range.header()).get(file)
      expect plain.status() == 200 and plain.bytes() == contents
    }
  })
}

// Each type that's uploaded, with the type that it's sent as.
const media_types: List<(Text, Text)> = [
  ("video/webm", "video/webm"),
  (`video/mp4; codecs="avc1.4d002a"`, `video/mp4; codecs="avc1.4d002a"`),
  (`video/mp4; codecs="a, b"`, "video/mp4"),
  ("IMAGE/PNG", "IMAGE/PNG"),
  ("image/svg+xml", "image/svg+xml"),
  ("image/svg+xml; a=b", "image/svg+xml; a=b"),
  ("image/page+xml", "text/plain"),
  ("image/png, text/html", "application/octet-stream"),
]

test "a file and its ranges keep their type, and can't run as a page" with scenarios {
  with_server(() => {
    ann = scenes.sign_up("ann")
    for (uploaded, sent) in media_types {
      id = scenes.upload(ann, uploaded, "0123456789")
      part = if sent.starts_with("video") { clip_part("video", id, 5) } else { image_part(id) }
      _ = start_thread(ann, [part])

      (file, player) = ("/files/{id}", ann.with_header("range", "bytes=0-3"))
      tag = ann.get(file).header("etag")
      for (client, body) in [
        (ann, "0123456789"),
        (player.with_header("if-range", tag), "0123"),
        (player, "0123456789"),
      ] {
        reply = client.get(file)
        expect reply.body == body and reply.header("content-type") == sent
        expect reply.header("content-disposition").starts_with("attachment; filename=\"{id}\"")
        expect reply.header("content-security-policy") == "sandbox; default-src 'none'"
        expect reply.header("x-content-type-options") == "nosniff"
        expect reply.header("cache-control") == "private, no-store"
        expect reply.header("accept-ranges") == "bytes" and reply.header("etag") == tag
      }
    }
  })
}
