// The route by which a reader marks a post as read. Fetching a thread marks nothing.
import json { Json }
import server/http { Request, Response, SignedIn }
import server/verbs { Verbs }
import ./forms { Forms }
import ./parts { Version }
import ./posts { Number, ReadMark }
import ./state { database }

pub fn add_routes(edit router: http.Router<Text>) {
  router.write("PUT /threads/:thread/posts/:post/read", mark)
}

// Both come from the post that the reader is looking at, since a description may have arrived or
// their forms may have changed after they fetched it.
data Seen is Json { version: Version, shown_in: Forms }

fn mark(
  caller: SignedIn<Text>,
  request: Request,
  thread: Str,
  post: Number,
  seen: Seen,
) -> Response {
  read_mark = ReadMark { version: seen.version, shown_in: forms.normalized(seen.shown_in) }
  database.write(request, caller, (state, tx) => {
    state.mark_read(tx, thread, post, read_mark)
    http.empty(204)
  })
}
