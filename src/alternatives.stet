// The routes by which anyone adds a description, a transcript or a caption.
import json { Json }
import server/http { Created, Reply, Request, Response, SignedIn }
import server/verbs { Verbs }
import ./posts { NewAlternative, Number }
import ./state { database }

pub fn add_routes(edit router: http.Router<Text>) {
  router.write("POST /threads/:thread/posts/:post/parts/:part/alternatives", add)
  router.write("DELETE /threads/:thread/posts/:post/alternatives/:id", withdraw)
}

data Added is Json { id: Int }

fn add(
  caller: SignedIn<Text>,
  request: Request,
  thread: Str,
  post: Number,
  part: Number,
  new: NewAlternative,
) -> Response {
  database.write(request, caller, (state, tx) => {
    Created(Added { id: state.add_alternative(tx, thread, post, part, new) }).respond()
  })
}

fn withdraw(
  caller: SignedIn<Text>,
  request: Request,
  thread: Str,
  post: Number,
  id: Int,
) -> Response {
  database.write(request, caller, (state, tx) => {
    state.withdraw_alternative(tx, thread, post, id)
    http.empty(204)
  })
}
