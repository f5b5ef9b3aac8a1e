// A post as one reader gets it: in the forms that they accept, with what's missing marked.
import json { Json }
import server/members { Members }
import ./forms { AlternativeForm, Form, Forms, Track }
import ./parts { Alternative, Content, Part, Version }
import ./posts { Number, Post, ReadMark }
import ./state { State }
import ./stretches { Length, Stretch }

// `author` is left out once they've left. `waiting_on` is the nearest post that this one depends
// on, and that isn't available to the reader. A read mark sends back `version` and `shown_in`.
pub data PostView is Json {
  number: Number,
  author: Text?,
  posted_at: Moment,
  reply_to: Number?,
  version: Version,
  shown_in: Forms,
  available: Bool,
  is_read: Bool,
  waiting_on: Number?,
  parts: List<PartView>,
}

pub data PartView {
  number: Number,
  kind: Text,
  essential: Bool,
  text: Text?,
  duration_ms: Length?,
  original: Original?,
  alternatives: List<AlternativeView>,
  missing: List<Missing>,
}

// `tracks` has those that the reader accepts, so a client knows to play a video's sound alone.
pub data Original { url: Text, tracks: List<Track> }

// What a post's view looks up: the words of its alternatives, and people's names.
pub data Lookup { state: read State, members: read Members, thread: Str, post: Number }

pub data AlternativeView {
  id: Version,
  batch: Version?,
  form: AlternativeForm,
  stretch: Stretch?,
  covers: Stretch?,
  text: Text,
  author: Text?,
}

// An image has no stretch.
pub data Missing { track: Track, stretch: Stretch? }

pub fn of_post(
  post: Post,
  accepted: [Form],
  read_mark: ReadMark?,
  waiting_on: Number?,
  lookup: Lookup,
) -> PostView {
  claim result.number == lookup.post and shows_post(result, post, accepted, lookup)
  claim result.is_read == post.is_read(read_mark, accepted) and result.waiting_on == waiting_on
  claim if result.is_read { result.available }

  // Nobody is told that a post is available unless all of its essential parts are in their
  // response.
  claim if result.available {
    every i, part in post.parts {
      if part.is_essential { delivers(result.parts[i], part.content, accepted) }
    }
  }

  part_views = List.filled_by(
    post.parts.size,
    i => of_part(i + 1, post.parts[i], accepted, post.version, lookup),
  )

  PostView {
    number: lookup.post,
    author: lookup.members.get(post.author)?.name,
    posted_at: post.posted_at,
    reply_to: post.reply_to?.post,
    version: post.version,
    shown_in: accepted,
    available: post.is_available(accepted),
    is_read: post.is_read(read_mark, accepted),
    waiting_on,
    parts: part_views,
  }
}

fn of_part(
  number: Number,
  part: Part,
  accepted: [Form],
  version: Version,
  lookup: Lookup,
) -> PartView {
  claim result.number == number and shows_part(result, part, accepted, version, lookup)

  content = part.content
  PartView {
    number,
    kind: content.kind(),
    essential: part.is_essential,
    text: if content is :text(writing) { writing.text } else { none },
    duration_ms: content.duration_ms(),
    original: original_of(content, accepted),
    alternatives: part.offered(accepted).map(alternative => of_alternative(alternative, lookup)),
    missing: missing_from(part, accepted, version),
  }
}

fn missing_from(part: Part, accepted: [Form], version: Version) -> List<Missing> {
  claim marks_what_is_missing(result, part, accepted, version)

  part.content.tracks().flat_map(track => missing_on(track, part, accepted, version))
}

fn missing_on(track: Track, part: Part, accepted: [Form], version: Version) -> List<Missing> {
  proved require parts.has_track(part.content, track)
  claim every hole in result {
    hole.track == track and (hole.stretch is none) == (part.content is :image(_))
  }

  claim every instant: Int {
    is_marked(result, track, instant)
      == (parts.is_within(part.content, instant)
        and not parts.reaches(part, track, instant, accepted, version))
  }

  holes = part.missing(track, accepted, version)
  prove every hole in holes {
    stretches.includes(holes, hole.start_ms) and stretches.includes(holes, hole.end_ms - 1)
  }

  holes.map(hole => Missing { track, stretch: part.content.if_timed(hole) })
}

fn original_of(content: Content, accepted: [Form]) -> Original? {
  claim gives_original(result, content, accepted)

  tracks = content.tracks().filter(track => accepted.has(track.form))
  if tracks.is_empty() { none } else { Original { url: "/files/{try content.file()}", tracks } }
}

pub fn of_alternative(alternative: Alternative, lookup: Lookup) -> AlternativeView {
  claim shows_alternative(result, alternative, lookup)

  AlternativeView {
    id: alternative.id,
    batch: alternative.batch,
    form: alternative.form,
    stretch: alternative.stretch,
    covers: alternative.covers,
    text: lookup.state.words_of(lookup.thread, lookup.post, alternative.id),
    author: lookup.members.get(alternative.author)?.name,
  }
}

// ## What the claims ask of a view

pub spec fn shows_post(view: PostView, post: Post, accepted: [Form], lookup: Lookup) -> Bool {
  opaque
  view.version == post.version
    and view.shown_in == accepted
    and view.available == (every part in post.parts {
      if part.is_essential { parts.reaches_fully(part, accepted, post.version) }
    })
    and view.parts.size == post.parts.size
    and every i, part in post.parts {
      view.parts[i].number == i + 1
        and shows_part(view.parts[i], part, accepted, post.version, lookup)
    }
}

spec fn shows_part(
  view: PartView,
  part: Part,
  accepted: [Form],
  version: Int,
  lookup: Lookup,
) -> Bool {
  view.essential == part.is_essential
    and (if part.content is :text(writing) { view.text == writing.text } else { view.text is none })
    and gives_original(view.original, part.content, accepted)
    and gives_alternatives(view.alternatives, part, accepted, lookup)
    and is_in_order(view.alternatives, part)
    and marks_what_is_missing(view.missing, part, accepted, version)
}

// The part's own file, with just the tracks that the reader accepts, or nothing if there are none.
spec fn gives_original(original: Original?, content: Content, accepted: [Form]) -> Bool {
  (every track: Track {
    (original is some(given) and given.tracks.has(track))
      == (parts.has_track(content, track) and accepted.has(track.form))
  })
    and if original is some(given) {
      given.tracks.size > 0 and match content {
        :text(_) => false
        :image(picture) => given.url == "/files/" + picture.file
        :audio(clip) | :video(clip) | :silent_video(clip) => given.url == "/files/" + clip.file
      }
    }
}

// Each alternative that's current and in a form that the reader accepts, and no other.
spec fn gives_alternatives(
  given: [AlternativeView],
  part: Part,
  accepted: [Form],
  lookup: Lookup,
) -> Bool {
  (every view in given {
    any alternative in part.alternatives {
      is_due(alternative, part, accepted) and shows_alternative(view, alternative, lookup)
    }
  })
    and every alternative in part.alternatives {
      if is_due(alternative, part, accepted) {
        any view in given { shows_alternative(view, alternative, lookup) }
      }
    }
}

spec fn is_in_order(given: [AlternativeView], part: Part) -> Bool {
  every i in 0..given.size, j in i..given.size {
    parts.ids_are_in_order(given[i].id, given[j].id, part)
  }
}

spec fn is_due(alternative: Alternative, part: Part, accepted: [Form]) -> Bool {
  parts.is_current(alternative, part) and accepted.has(alternative.form.form)
}

spec fn shows_alternative(view: AlternativeView, alternative: Alternative, lookup: Lookup) -> Bool {
  view.id == alternative.id
    and view.batch == alternative.batch
    and view.form == alternative.form
    and view.stretch == alternative.stretch
    and view.covers == alternative.covers
    and lookup.state.has_words(lookup.thread, lookup.post, alternative.id, view.text)
}

// Only an image's mark has no stretch.
spec fn marks_what_is_missing(
  missing: [Missing],
  part: Part,
  accepted: [Form],
  version: Int,
) -> Bool {
  (every hole in missing { (hole.stretch is none) == (part.content is :image(_)) })
    and every track: Track, instant: Int {
      is_marked(missing, track, instant)
        == (parts.has_track(part.content, track)
          and parts.is_within(part.content, instant)
          and not parts.reaches(part, track, instant, accepted, version))
    }
}

spec fn is_marked(missing: [Missing], track: Track, instant: Int) -> Bool {
  any hole in missing { hole.track == track and parts.spans(hole.stretch, instant) }
}

// This looks only at what the reader is sent, and not at the stored alternatives.
spec fn delivers(view: PartView, content: Content, accepted: [Form]) -> Bool {
  every track: Track, instant: Int {
    if parts.has_track(content, track) and parts.is_within(content, instant) {
      (accepted.has(track.form) and view.original is some(original) and original.tracks.has(track))
        or any given in view.alternatives {
          accepted.has(given.form.form)
            and parts.conveys(given.form, content, track)
            and parts.spans(given.covers else given.stretch, instant)
        }
    }
  }
}
