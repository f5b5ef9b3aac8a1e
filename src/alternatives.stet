// The routes by which anyone adds a description, a transcript or a caption.
import format
import json { Json }
import server/http { Created, Reply, Request, Response, SignedIn }
import server/verbs { Verbs }
import ./parts { Content, Part, Version }
import ./posts { Number }
import ./reader_view { AlternativeView, Lookup }
import ./state { database }
import ./submissions { NewAlternative, NewWords }

pub fn add_routes(edit router: http.Router<Text>) {
  // With 4,000 alternatives of the characters that JSON spells longest, a source is 240 MB.
  router.with(http.Options { memory: 512 << 20 }, group => {
    group.read("GET /threads/:thread/posts/:post/source", show_source)
  })

  router.write("POST /threads/:thread/posts/:post/parts/:part/alternatives", add)
  router.write("PUT /threads/:thread/posts/:post/alternatives/:id", correct)
  router.write("DELETE /threads/:thread/posts/:post/alternatives/:id", withdraw)
}

// A post as a helper needs it, whatever they accept as a reader.
data Source is Json { version: Version, parts: List<SourcePart> }

data SourcePart {
  number: Number,
  content: format.Flat<Content>,
  essential: Bool,
  alternatives: List<AlternativeView>,
  stale: List<AlternativeView>,
}

// The JSON is written inside the read, where other requests get their turns.
fn show_source(_: SignedIn<Text>, request: Request, thread: Str, post: Number) -> Response {
  members = database.members()
  database.read(request, state => {
    found = state.post(thread, post)
    lookup = Lookup { state, members, thread, post }
    http.json_of(200, Source {
      version: found.version,
      parts: List.filled_by(found.parts.size, i => source_of(i + 1, found.parts[i], lookup)),
    })
  })
}

fn source_of(number: Number, part: Part, lookup: Lookup) -> SourcePart {
  var alternatives = List<AlternativeView>(), stale = List<AlternativeView>()
  for alternative in part.alternatives {
    view = reader_view.of_alternative(alternative, lookup)
    if part.is_stale(alternative) { stale.push(view) } else { alternatives.push(view) }
  }

  SourcePart {
    number,
    content: format.Flat(part.content),
    essential: part.is_essential,
    alternatives,
    stale,
  }
}

data Added is Json { id: Int }

fn add(
  caller: SignedIn<Text>,
  request: Request,
  thread: Str,
  post: Number,
  part: Number,
  new: NewAlternative,
) -> Response {
  database.write(request, caller, (state, tx) => {
    Created(Added { id: state.add_alternative(tx, thread, post, part, new) }).respond()
  })
}

data Correction is Json { text: NewWords }

fn correct(
  caller: SignedIn<Text>,
  request: Request,
  thread: Str,
  post: Number,
  id: Int,
  correction: Correction,
) -> Response {
  database.write(request, caller, (state, tx) => {
    http.json_of(200, Added {
      id: state.correct_alternative(tx, thread, post, id, correction.text),
    })
  })
}

fn withdraw(
  caller: SignedIn<Text>,
  request: Request,
  thread: Str,
  post: Number,
  id: Int,
) -> Response {
  database.write(request, caller, (state, tx) => {
    state.withdraw_alternative(tx, thread, post, id)
    http.empty(204)
  })
}
