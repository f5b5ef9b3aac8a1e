// The scene that most tests start from: four members, and a post of Ann's.
import json { Json }
import server/scenarios { Reply, TestClient }
import ./scenes { reader, sees_and_hears, start_thread, video }

pub data Studio { ann: TestClient, bo: TestClient, cy: TestClient, dee: TestClient, thread: Text }

// Ann and Dee see and hear. Bo is blind and Cy is deaf, but unlike `scenes.blind` and `scenes.deaf`
// they share no form, so what's written for one of them never reaches the other.
pub fn Studio.posting(parts_by: fn(TestClient) -> List<Text>) -> Studio {
  ann = reader("ann", sees_and_hears)
  Studio {
    ann,
    bo: reader("bo", `["audio","description"]`),
    cy: reader("cy", `["image","video","caption"]`),
    dee: reader("dee", sees_and_hears),
    thread: start_thread(ann, parts_by(ann)),
  }
}

// Ann's post is a video.
pub fn Studio.new(duration_ms: Int = 10_000) -> Studio {
  Studio.posting(ann => [video(ann, duration_ms)])
}

pub fn Studio.with_screenshot() -> Studio { Studio.posting(ann => [scenes.screenshot(ann)]) }

pub fn Studio.in_new_thread(self, part: Str) -> Studio {
  Studio { ..self, thread: start_thread(@ann, [part]) }
}

pub fn Studio.post(self) -> Text { "{@thread}/posts/1" }
pub fn Studio.part(self) -> Text { "{@post()}/parts/1" }

// Dee is the helper, and Bo plays the subtitles.
pub fn Studio.send(self, file: Str, query: Str = plain) -> Reply {
  scenes.send_subtitles(@dee, @part(), query, file)
}

pub fn Studio.correct(self, id: Int, words: Str) -> Reply {
  scenes.correct(@dee, @post(), id, words)
}

pub fn Studio.play(self, form: Str = "caption") -> Reply {
  @bo.get("{@part()}/subtitles?form={form}")
}

// A field of the post as Cy is shown it, as JSON.
pub fn Studio.shown(self, field: Str) -> Text { @cy.get(@thread).json_at("posts.0.{field}") }

pub data Span { start_ms: Int, end_ms: Int }
pub data Given is Json { id: Int, batch: Int?, text: Text, stretch: Span?, covers: Span? }
data Hole is Json { track: Text, stretch: Span }

pub fn pair(span: Span?) -> (Int, Int)? { span.map(each => (each.start_ms, each.end_ms)) }

// What Cy is given, by id.
pub fn Studio.given(self) -> List<Given> {
  json.decode<List<Given>>(@shown("parts.0.alternatives")).sorted_by(each => each.id)
}

// The first part's "alternatives" or its "stale" ones, as a helper is shown them.
pub fn Studio.in_source(self, list: Str) -> List<Given> {
  json.decode<List<Given>>(@dee.get("{@post()}/source").json_at("parts.0.{list}"))
}

// The stretches of sound that Cy is missing.
pub fn Studio.missing(self) -> List<(Int, Int)> {
  holes = json.decode<List<Hole>>(@shown("parts.0.missing"))
  expect holes.all(hole => hole.track == "audio")
  holes.map(hole => (hole.stretch.start_ms, hole.stretch.end_ms))
}

// ## Subtitle files to send

pub const plain = "version=1&form=caption"
pub const complete = "version=1&form=caption&complete=true"

pub const file_a = """
  WEBVTT

  00:01.000 --> 00:03.000
  <v Ann>It's <i>stuck</i>.

  00:04.000 --> 00:06.000
  [door creaks]

  00:08.000 --> 00:10.040
  R&amp;D knows.

  """

fn clock(ms: Int) -> Text {
  seconds = ms / 1000
  "{seconds / 3600}:{(seconds / 60 % 60).zero_pad(2)}:{(seconds % 60).zero_pad(2)}.{(ms % 1000).zero_pad(3)}"
}

pub fn two_hour_file(size: Size) -> Text {
  cues = List.filled_by(size, k => "\n{clock(3600 * k + 500)} --> {clock(3600 * k + 3000)}\n{k}\n")
  "WEBVTT\n{cues.join("")}"
}
