// The routes for a whole subtitle file, whose cues are ordinary alternatives.
import error
import json { Json }
import server/http { Created, Reply, Request, Response, SignedIn }
import server/verbs { Verbs }
import ./forms { AlternativeForm }
import ./legible { missing_mark }
import ./parts { Alternative, Part, Version }
import ./posts { Number }
import ./state { database, State }
import ./submissions { NewBatch }
import ./webvtt { Cue }

const max_file_bytes = 1 << 20
const media_type = "text/vtt"

pub fn add_routes(edit router: http.Router<Text>) {
  router.with(http.Options { max_body: max_file_bytes }, group => {
    group.write("POST /threads/:thread/posts/:post/parts/:part/subtitles", send)
  })

  router.read("GET /threads/:thread/posts/:post/parts/:part/subtitles", play)
  router.write("DELETE /threads/:thread/posts/:post/subtitles/:batch", withdraw)
}

data Sending is http.Query { version: Version, form: AlternativeForm, complete: Bool = false }
data Sent is Json { batch: Version, cues: Int, version: Version }

fn send(
  caller: SignedIn<Text>,
  request: Request,
  thread: Str,
  post: Number,
  part: Number,
  sending: Sending,
  file: http.Body,
) -> Response {
  if request.media_type() != media_type { fail error.new(415, "Send the file as text/vtt.") }

  Sending { version, form, complete: is_complete } = sending
  database.write(request, caller, (state, tx) => {
    // Which block is the first bad one depends on the clip's length, so the file is read in here.
    length = state.post(thread, post).length_to_subtitle(part, version, form)
    cues = webvtt.read(file.bytes, length, is_complete)
    batch = state.add_batch(tx, thread, post, part, NewBatch { version, form, is_complete, cues })
    Created(Sent { batch, cues: cues.size, version: batch + cues.size - 1 }).respond()
  })
}

fn withdraw(
  caller: SignedIn<Text>,
  request: Request,
  thread: Str,
  post: Number,
  batch: Int,
) -> Response {
  database.write(request, caller, (state, tx) => {
    state.withdraw_batch(tx, thread, post, batch)
    http.empty(204)
  })
}

data Playing is http.Query { form: AlternativeForm }

fn play(
  _: SignedIn<Text>,
  request: Request,
  thread: Str,
  post: Number,
  part: Number,
  playing: Playing,
) -> Response {
  database.read(request, state => {
    file = webvtt.write(cues_to_play(state, thread, post, part, playing.form))
    http.bytes(200, media_type, file)
  })
}

// It's what a reader who accepts only this form is given, and a mark for each stretch they miss.
fn cues_to_play(
  state: State,
  thread: Str,
  number: Number,
  part_number: Number,
  form: AlternativeForm,
) -> List<Cue> {
  claim if succeeds {
    state.posts.row((thread, number)) is some(saved)
      and saved.parts.get(part_number - 1) is some(clip)
      and has_just_the_current(result, clip, form, state, thread, number)
      and marks_what_is_uncovered(result, clip, form)
  }

  claim if succeeds {
    state.posts.row((thread, number)) is some(saved)
      and saved.parts.get(part_number - 1) is some(clip)
      and is_in_order(result, clip)
  }

  post = state.post(thread, number)
  part = post.parts[post.index_of(part_number)]
  (track, _) = part.content.to_subtitle(form)

  written = part.offered([form.form]).map(alternative => Cue {
    id: alternative.id,
    stretch: alternative.played(),
    words: state.words_of(thread, number, alternative.id),
  })

  marks = part.missing(track, [form.form], post.version)
    .map(stretch => Cue { id: none, stretch, words: missing_mark })

  spec listed = marks + written

  // The sort is stable, so cues that start together stay in the order that a reader gets them.
  cues = (marks + written).sorted_by(cue => cue.stretch.start_ms)
  prove is_in_order(cues, part) by {
    prove every i in 0..listed.size, j in i..listed.size {
      cues_are_in_order(listed[i], listed[j], part)
    }

    prove every i in 0..cues.size, j in i + 1..cues.size {
      if cues[i].stretch.start_ms == cues[j].stretch.start_ms {
        cues_are_in_order(cues[i], cues[j], part)
      }
    } by {
      tied_items_kept_order(cues, listed, i, j, (a, b) => a.stretch.start_ms < b.stretch.start_ms)
    }
  }

  cues
}

// ## What the claims ask of a played file

spec fn is_current_in(alternative: Alternative, part: Part, form: AlternativeForm) -> Bool {
  parts.is_current(alternative, part) and alternative.form == form
}

spec fn is_cue_of(cue: Cue, alternative: Alternative) -> Bool {
  cue.id == alternative.id and if alternative.stretch is some(timed) { cue.stretch == timed }
}

spec fn is_in_order(cues: [Cue], part: Part) -> Bool {
  opaque
  every i in 0..cues.size, j in i + 1..cues.size {
    cues[i].stretch.start_ms <= cues[j].stretch.start_ms
      and if cues[i].stretch.start_ms == cues[j].stretch.start_ms {
        cues_are_in_order(cues[i], cues[j], part)
      }
  }
}

// A mark comes first, and the rest go as they do in a thread.
spec fn cues_are_in_order(cue: Cue, later: Cue, part: Part) -> Bool {
  if cue.id is some(id) {
    later.id is some(later_id) and parts.ids_are_in_order(id, later_id, part)
  } else {
    true
  }
}

spec fn has_just_the_current(
  cues: [Cue],
  part: Part,
  form: AlternativeForm,
  state: State,
  thread: Str,
  number: Int,
) -> Bool {
  (every cue in cues {
    if cue.id is some(id) {
      state.has_words(thread, number, id, cue.words) and any each in part.alternatives {
        is_current_in(each, part, form) and is_cue_of(cue, each)
      }
    } else {
      cue.words == "[missing]"
    }
  })
    and every each in part.alternatives {
      if is_current_in(each, part, form) {
        any cue in cues { is_cue_of(cue, each) }
      }
    }
}

spec fn marks_what_is_uncovered(cues: [Cue], part: Part, form: AlternativeForm) -> Bool {
  every instant: Int {
    (any cue in cues { cue.id is none and parts.spans(cue.stretch, instant) })
      == (parts.is_within(part.content, instant) and not any each in part.alternatives {
        is_current_in(each, part, form) and parts.spans(each.covers else each.stretch, instant)
      })
  }
}
