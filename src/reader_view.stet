// A post as one reader gets it: in the forms that they accept, with what's missing marked.
import json { Json }
import server/members { Members }
import ./forms { AlternativeForm, Form, Forms, Track }
import ./parts { Alternative, Content, Part, Version }
import ./posts { Number, Post, ReadMark }
import ./state { State }
import ./stretches { Length, Stretch }

// `author` is left out once they've left. `waiting_on` is the nearest post that this one depends
// on, and that isn't available to the reader. A read mark sends back `version` and `shown_in`.
pub data PostView is Json {
  number: Number,
  author: Text?,
  posted_at: Moment,
  reply_to: Number?,
  version: Version,
  shown_in: Forms,
  available: Bool,
  is_read: Bool,
  waiting_on: Number?,
  parts: List<PartView>,
}

pub data PartView {
  number: Number,
  kind: Text,
  essential: Bool,
  text: Text?,
  duration_ms: Length?,
  original: Original?,
  alternatives: List<AlternativeView>,
  missing: List<Missing>,
}

// `tracks` has those that the reader accepts, so a client knows to play a video's sound alone.
pub data Original { url: Text, tracks: List<Track> }

// What a post's view looks up: the words of its alternatives, and people's names.
pub data Lookup { state: read State, members: read Members, thread: Str, post: Number }

pub data AlternativeView {
  id: Version,
  form: AlternativeForm,
  stretch: Stretch?,
  text: Text,
  author: Text?,
}

// An image has no stretch.
pub data Missing { track: Track, stretch: Stretch? }

pub fn of_post(
  post: Post,
  accepted: [Form],
  read_mark: ReadMark?,
  waiting_on: Number?,
  lookup: Lookup,
) -> PostView {
  claim if result.is_read { result.available }
  claim result.available == post.is_available(accepted)

  var part_views = List<PartView>()
  for i, part in post.parts {
    part_views.push(of_part(i + 1, part, accepted, post.version, lookup))
  }

  PostView {
    number: lookup.post,
    author: lookup.members.get(post.author)?.name,
    posted_at: post.posted_at,
    reply_to: post.reply_to?.post,
    version: post.version,
    shown_in: accepted,
    available: post.is_available(accepted),
    is_read: post.is_read(read_mark, accepted),
    waiting_on,
    parts: part_views,
  }
}

fn of_part(
  number: Number,
  part: Part,
  accepted: [Form],
  version: Version,
  lookup: Lookup,
) -> PartView {
  content = part.content
  var missing = List<Missing>()
  for track in content.tracks() {
    for hole in part.missing(track, accepted, version) {
      missing.push(Missing { track, stretch: content.if_timed(hole) })
    }
  }

  PartView {
    number,
    kind: content.kind(),
    essential: part.is_essential,
    text: if content is :text(writing) { writing.text } else { none },
    duration_ms: content.duration_ms(),
    original: original_of(content, accepted),
    alternatives: part.offered(accepted)
      .map(alternative => of_alternative(alternative, content, lookup)),
    missing,
  }
}

fn original_of(content: Content, accepted: [Form]) -> Original? {
  tracks = content.tracks().filter(track => accepted.has(track.form))
  if tracks.is_empty() { none } else { Original { url: "/files/{try content.file()}", tracks } }
}

pub fn of_alternative(
  alternative: Alternative,
  content: Content,
  lookup: Lookup,
) -> AlternativeView {
  AlternativeView {
    id: alternative.added_in,
    form: alternative.form,
    stretch: content.if_timed(alternative.stretch),
    text: lookup.state.words_of(lookup.thread, lookup.post, alternative.added_in),
    author: lookup.members.get(alternative.author)?.name,
  }
}
