// A plain model of the service. It's written from SPEC.md, README.md and NOTES.md, works a
// millisecond at a time, keeps no versions in its posts, and calls nothing of the server's.
import server/scenarios { TestClient }

pub type Kind = text | image | audio | video | silent_video
pub type ModelForm = description | transcript | caption

pub data ModelAlternative {
  id: Int,
  helper: Int,
  form: ModelForm,
  stretch: (Int, Int)?,
  words: Text,
  batch: Int? = none,
  covers: (Int, Int)? = none,
}

fn ModelAlternative.is_for(self, ms: Int) -> Bool { instants_of(@covers else @stretch).has(ms) }

// `content` is the part's text or its file's id, and is different for each content that it has had.
// An alternative keeps its place in the list when it's corrected.
pub data ModelPart {
  kind: Kind,
  content: Text,
  duration_ms: Int?,
  is_essential: Bool,
  current: List<ModelAlternative> = [],
  stale: List<ModelAlternative> = [],
}

pub data ModelThread { id: Text, title: Text }

// `parent` is the index, among all of the world's posts, of the one that this depends on.
pub data ModelPost {
  thread: ModelThread,
  number: Int,
  author: Int,
  reply_to: Int? = none,
  parent: Int? = none,
  parts: List<ModelPart>,
  edits: Int = 0,
  corrections: List<ModelForm> = [],  // of current alternatives, in the order that they were made
}

// A post as a reader was shown it, with what they accepted then, and what a mark has to send back.
pub data Sight { post: ModelPost, accepted: List<Text>, version: Int, shown_in: Text }

pub data Reader {
  client: TestClient,
  accepts: List<Text>,
  screen: List<Sight> = [],
  marked: Map<Int, Sight> = Map(),
}

// Each track of a kind, with the forms that can stand in for it.
pub fn tracks_of(kind: Kind) -> List<(Text, List<ModelForm>)> {
  match kind {
    :text => []
    :image => [("image", [:description])]
    :audio => [("audio", [:description, :transcript, :caption])]
    :video => [("video", [:description]), ("audio", [:transcript, :caption])]
    :silent_video => [("video", [:description])]
  }
}

// An image has no stretch, and counts as one millisecond.
pub fn instants_of(stretch: (Int, Int)?) -> List<Int> {
  (start_ms, end_ms) = stretch else (0, 1)
  List.filled_by(end_ms - start_ms, i => start_ms + i)
}

// The longest stretches that these milliseconds make, which are in order.
fn runs_of(instants: [Int]) -> List<(Int, Int)> {
  var runs = List<(Int, Int)>()
  for ms in instants {
    if runs.last()?.1 == ms { runs[runs.size - 1].1 += 1 } else { runs.push((ms, ms + 1)) }
  }

  runs
}

// Hands out the pauses of a complete file one by one.
pub fn covers_of(cues: [(Int, Int)], duration_ms: Int) -> List<(Int, Int)> {
  var covers = copy cues
  silent = instants_of((0, duration_ms)).filter(ms => not cues.any(cue => instants_of(cue).has(ms)))
  for (start_ms, end_ms) in runs_of(silent) {
    if start_ms == 0 {
      covers[cues.find_where(cue => cue.0 == end_ms) else panic("a cue follows it")].0 = 0
    } else {
      covers[cues.find_where(cue => cue.1 == start_ms) else panic("a cue precedes it")].1 = end_ms
    }
  }

  covers
}

// No clip here lasts a second.
pub fn times_of(span: (Int, Int)) -> Text {
  "00:00:00.{span.0.zero_pad(3)} --> 00:00:00.{span.1.zero_pad(3)}"
}

pub fn ModelPart.can_be_subtitled(self, form: ModelForm) -> Bool {
  @duration_ms is not none and tracks_of(@kind).any(((_, forms)) => forms.has(form))
}

pub fn ModelPart.subtitles(self, form: ModelForm) -> Text {
  alternatives = @current.filter(each => each.form == form)
  holes = runs_of(instants_of(@whole()).filter(ms => not alternatives.any(each => each.is_for(ms))))
  var file = "WEBVTT\n"
  for ms in instants_of(@whole()) {
    for hole in holes {
      if hole.0 == ms { file.add("\n{times_of(hole)}\n[missing]\n") }
    }

    for alternative in alternatives {
      if alternative.stretch is some(span) and span.0 == ms {
        file.add("\n{alternative.id}\n{times_of(span)}\n{alternative.words}\n")
      }
    }
  }

  file
}

pub fn ModelPart.whole(self) -> (Int, Int)? { @duration_ms.map(end_ms => (0, end_ms)) }

pub fn ModelPart.remove(edit self, is_gone: fn(ModelAlternative) -> Bool) {
  @current.retain(each => not is_gone(each))
  @stale.retain(each => not is_gone(each))
}

// Each track and millisecond that doesn't reach the reader.
pub fn ModelPart.lacks(self, accepts: [Text]) -> List<(Text, Int)> {
  var lacking = List<(Text, Int)>()
  for (track, forms) in tracks_of(@kind) {
    for ms in instants_of(@whole()) {
      is_covered = @current.any(each => {
        forms.has(each.form) and accepts.has(each.form.name) and each.is_for(ms)
      })

      if not accepts.has(track) and not is_covered { lacking.push((track, ms)) }
    }
  }

  lacking
}

pub fn ModelPost.is_available(self, accepts: [Text]) -> Bool {
  @parts.all(part => not part.is_essential or part.lacks(accepts).is_empty())
}

// None is the admin.
pub fn ModelPost.lets_withdraw(self, who: Int?, alternative: ModelAlternative) -> Bool {
  who is none or who == alternative.helper or who == @author
}

// Whether what the reader saw is still there, was enough for them, and hasn't been corrected.
pub fn Sight.is_enough(self, now: ModelPost, accepts: [Text]) -> Bool {
  var still_there = copy @post
  for i, part in now.parts {
    still_there.parts[i].current.retain(alternative => part.current.has(alternative))
  }

  counted = accepts.filter(form => @accepted.has(form))
  @post.edits == now.edits
    and still_there.is_available(counted)
    and not now.corrections[@post.corrections.size..].any(form => counted.has(form.name))
}

pub fn Reader.has_read(self, index: Int, post: ModelPost) -> Bool {
  @marked.get(index) is some(sight) and sight.is_enough(post, @accepts)
}

// The posts of all threads are in one list, oldest first.
pub data World {
  posts: List<ModelPost> = [],
  readers: List<Reader>,
  admin: TestClient,
  steps: Int = 0,
}

pub fn World.threads(self) -> List<ModelThread> {
  @posts.filter(post => post.number == 1).map(post => post.thread)
}

pub fn World.indexes_in(self, thread: ModelThread) -> List<Int> {
  List.filled_by(@posts.size, i => i).filter(i => @posts[i].thread == thread)
}

pub fn World.ancestors(self, index: Int) -> List<Int> {
  parent = @posts[index].parent else return []
  [parent] + @ancestors(parent)
}

pub fn World.path(self, index: Int) -> Text {
  "/threads/{@posts[index].thread.id}/posts/{@posts[index].number}"
}

// Small enough that most lists take several pages.
pub fn World.page_size(self) -> Int { 2 + @steps % 3 }

// ## The queue

pub data ModelRemedy { form: Text, readers: Int, instants: List<Int> }

pub data ModelGap {
  thread: ModelThread,
  post: Int,
  part: Int,
  kind: Text,
  track: Text,
  readers: Int,
  dependent_replies: Int,
  score: Int,
  remedies: List<ModelRemedy>,
}

// The readers who lack some of a track, and accept one of these forms.
fn World.held_up(self, part: ModelPart, track: Str, forms: [ModelForm]) -> List<Reader> {
  @readers.filter(reader => {
    part.lacks(reader.accepts).any(lack => lack.0 == track)
      and forms.any(form => reader.accepts.has(form.name))
  })
}

fn World.remedy(self, part: ModelPart, track: Str, form: ModelForm) -> ModelRemedy? {
  helped = @held_up(part, track, [form])
  if helped.is_empty() { return none }
  lacked = instants_of(part.whole())
    .filter(ms => helped.any(reader => part.lacks(reader.accepts).has((track, ms))))
  ModelRemedy {
    form: form.name,
    readers: helped.size,
    instants: if part.kind is :image { [] } else { lacked },
  }
}

pub fn World.gaps(self) -> List<ModelGap> {
  var found = List<ModelGap>()
  chains = List.filled_by(@posts.size, later => @ancestors(later))
  for i, post in @posts {
    dependent_replies = chains.count(chain => chain.has(i))
    for at, part in post.parts {
      for (track, forms) in tracks_of(part.kind) {
        readers = @held_up(part, track, forms).size
        if readers == 0 or not part.is_essential { continue }
        found.push(ModelGap {
          thread: post.thread,
          post: post.number,
          part: at + 1,
          kind: part.kind.name,
          track,
          readers,
          dependent_replies,
          score: readers * (1 + dependent_replies),
          remedies: forms
            .filter_map(form => @remedy(part, track, form))
            .sorted_by(each => -each.readers),
        })
      }
    }
  }

  // The sort is stable, so older posts come first.
  found.sorted_by(gap => (-gap.score, -gap.readers))
}
