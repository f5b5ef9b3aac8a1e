// Helpers for the tests that run the real server on a simulated network, disk and clock.
import json
import server/scenarios { Reply, TestClient, anonymous, as_user }
import ./main

pub const blind = `["audio","description","transcript"]`
pub const deaf = `["image","video","description","caption"]`
pub const sees_and_hears = `["image","video","audio"]`

pub fn with_server(scene: fn()) {
  settings = ["JOIN_CODE=studio-secret", "ADMIN_NAME=admin", "ADMIN_PASSWORD=admin password"]
  scenarios.run(main.main, settings: settings, scene)
}

// Kills the server, and starts it again on the same data. Any settings replace those of their name.
pub fn restart(settings: [Text] = []) {
  scenarios.kill()
  scenarios.start(settings)
}

pub fn is_refused(reply: Reply, status: Int, code: Str) -> Bool {
  reply.status() == status and reply.text_at("error") == code
}

pub fn sign_up(name: Str) -> TestClient {
  form = "name={name}&password={name}+password&code=studio-secret"
  as_user(name).with_login(anonymous().post("/join", form, :form))
}

pub fn log_in(name: Str) -> TestClient {
  as_user(name)
    .with_login(anonymous().post("/login", "name={name}&password={name}+password", :form))
}

pub fn accept(client: TestClient, forms: Str) {
  expect client.put("/me/forms", "\{\"accepts\":{forms}}").status() == 204
}

// Signs up a member who accepts these forms.
pub fn reader(name: Str, forms: Str) -> TestClient {
  client = sign_up(name)
  accept(client, forms)
  client
}

pub fn text(words: Str) -> Text {
  json.object().put("kind", "text").put("text", words).finish()
}

// Returns the file's id.
pub fn upload(client: TestClient, media_type: Str, contents: [u8] = "bytes") -> Text {
  client.with_header("content-type", media_type)
    .call_with_bytes("POST", "/files", contents)
    .text_at("file")
}

pub fn image_part(file: Str) -> Text {
  json.object().put("kind", "image").put("file", file).finish()
}

pub fn clip_part(kind: Str, file: Str, duration_ms: Int) -> Text {
  json.object().put("kind", kind).put("file", file).put("duration_ms", duration_ms).finish()
}

pub fn screenshot(author: TestClient) -> Text { image_part(upload(author, "image/png")) }

pub fn sound(author: TestClient, duration_ms: Int) -> Text {
  clip_part("audio", upload(author, "audio/ogg"), duration_ms)
}

pub fn video(author: TestClient, duration_ms: Int) -> Text {
  clip_part("video", upload(author, "video/webm"), duration_ms)
}

// The same part, but not essential.
pub fn optional(part: Str) -> Text {
  var fields = json.Tree.read_json(part) else panic("a part is JSON")
  expect fields.put("essential", :bool(false))
  fields.json()
}

// Asks for a thread whose first post has these parts.
pub fn try_posting(author: TestClient, parts: [Text], title: Str = "A bug") -> Reply {
  author.post("/threads", "\{\"title\":{json.quote(title)},\"parts\":[{parts.join(",")}]}")
}

// Returns the thread's path.
pub fn start_thread(author: TestClient, parts: [Text]) -> Text {
  "/threads/{try_posting(author, parts).text_at("thread")}"
}

// Returns the new post's number.
pub fn reply_to(author: TestClient, thread: Str, post: Int, parts: [Text]) -> Int {
  author.post("{thread}/posts/{post}/replies", "\{\"parts\":[{parts.join(",")}]}").int_at("post")
}

pub fn alternative(version: Int, form: Str, words: Str, stretch: (Int, Int)?) -> Text {
  body = json.object().put("version", version).put("form", form).put("text", words)
  (start_ms, end_ms) = stretch else return body.finish()
  body.object("stretch", json.object().put("start_ms", start_ms).put("end_ms", end_ms)).finish()
}

// Adds an alternative to the first part of a post, whose path is given.
pub fn help(
  helper: TestClient,
  post: Str,
  form: Str,
  words: Str,
  stretch: (Int, Int)? = none,
) -> Reply {
  version = helper.get("{post}/source").int_at("version")
  helper.post("{post}/parts/1/alternatives", alternative(version, form, words, stretch))
}

pub fn correct(helper: TestClient, post: Str, id: Int, words: Str) -> Reply {
  helper.put("{post}/alternatives/{id}", json.object().put("text", words).finish())
}

// Sends a subtitle file to the part whose path is given.
pub fn send_subtitles(helper: TestClient, part: Str, query: Str, file: Str) -> Reply {
  helper.with_header("content-type", "text/vtt")
    .call_with_bytes("POST", "{part}/subtitles?{query}", file)
}

pub const first_ms = "00:00.000 --> 00:00.001"
pub const ten_seconds = "00:00.000 --> 00:10.000"

// A subtitle file whose cue starts at line 3.
pub fn one_cue(words: Str, times: Str = "00:01.000 --> 00:02.000") -> Text {
  "WEBVTT\n\n{times}\n{words}"
}

// Whether the newest thread's only post is read. The list of threads has to agree.
pub fn has_read(client: TestClient, thread: Str) -> Bool {
  is_read = client.get(thread).json_at("posts.0.is_read") == "true"
  expect client.get("/threads").int_at("threads.0.unread") == if is_read { 0 } else { 1 }
  is_read
}

// Marks a post as it was shown in these forms, or else in those that the reader accepts now.
pub fn mark_read(client: TestClient, post: Str, version: Int, shown_in: Str? = none) -> Reply {
  accepted = client.get("/me/forms").json_at("accepts")
  client.put("{post}/read", "\{\"version\":{version},\"shown_in\":{shown_in else accepted}}")
}
