// The route by which a reader marks a post as read. Fetching a thread marks nothing.
import json { Json }
import server/http { Request, Response, SignedIn }
import server/verbs { Verbs }
import ./parts { Version }
import ./posts { Number }
import ./state { database }

pub fn add_routes(edit router: http.Router<Text>) {
  router.write("PUT /threads/:thread/posts/:post/read", mark)
}

// The version that the reader was shown, since a description may have arrived after that.
data Seen is Json { version: Version }

fn mark(
  caller: SignedIn<Text>,
  request: Request,
  thread: Str,
  post: Number,
  seen: Seen,
) -> Response {
  database.write(request, caller, (state, tx) => {
    state.mark_read(tx, thread, post, seen.version)
    http.empty(204)
  })
}
