// The routes for starting a thread, replying, replacing a part and reading.
import error
import json { Json }
import server/http { Created, Reply, Request, Response, SignedIn }
import server/verbs { Verbs }
import ./forms { Form }
import ./parts { Version }
import ./posts { NewPart, NewParts, Number, Post, ReplyTo }
import ./reader_view { Lookup, PostView }
import ./replies
import ./state { database, State, Title }

pub fn add_routes(edit router: http.Router<Text>) {
  router.write("POST /threads", start)
  router.write("POST /threads/:thread/posts/:post/replies", reply)
  router.write("PUT /threads/:thread/posts/:post/parts/:part", replace_part)
  router.read("GET /threads", list)
  router.read("GET /threads/:thread", show)
}

data NewThread is Json { title: Title, parts: NewParts }
data NewReply is Json { parts: NewParts, stands_alone: Bool = false }
data Posted is Json { thread: Text, post: Number, version: Version = 1 }

fn start(caller: SignedIn<Text>, request: Request, new: NewThread) -> Response {
  database.write(request, caller, (state, tx) => {
    thread = tx.new_id()
    state.add_thread(thread, new.title)
    post = state.add_post(thread, Post(tx.user_id, tx.now, none, new.parts))
    Created(Posted { thread, post }).respond()
  })
}

fn reply(
  caller: SignedIn<Text>,
  request: Request,
  thread: Str,
  post: Number,
  new: NewReply,
) -> Response {
  database.write(request, caller, (state, tx) => {
    if not state.posts.has((thread, post)) { fail error.not_found() }
    reply_to = ReplyTo { post, stands_alone: new.stands_alone }
    number = state.add_post(thread, Post(tx.user_id, tx.now, reply_to, new.parts))
    Created(Posted { thread, post: number }).respond()
  })
}

fn replace_part(
  caller: SignedIn<Text>,
  request: Request,
  thread: Str,
  post: Number,
  part: Number,
  new: NewPart,
) -> Response {
  database.write(request, caller, (state, tx) => {
    state.replace_part(tx, thread, post, part, new)
    http.empty(204)
  })
}

type PageSize = Int where 1 <= it <= 200
data Paging is http.Query { from: Text = "", limit: PageSize = 50 }

// `unread` includes the posts that are unavailable.
data Summary is Json {
  id: Text,
  title: Text,
  posts: Int = 0,
  unread: Int = 0,
  unavailable: Int = 0,
}

data ThreadList is Json { threads: List<Summary>, next: Text? }

fn list(caller: SignedIn<Text>, request: Request, paging: Paging) -> ThreadList {
  database.read(request, state => {
    accepted = state.own_forms(caller)
    page = state.threads.all().reversed().page(paging.from, paging.limit, (id, thread) => {
      var summary = Summary { id, title: thread.title }
      for row in state.posts.all().under(id) {
        (post, read_mark) = (row.value(), state.own_read_mark(caller, id, row.key().1))
        summary.posts += 1
        if not post.is_read(read_mark, accepted) { summary.unread += 1 }
        if not post.is_available(accepted) { summary.unavailable += 1 }
      }

      summary
    })

    ThreadList { threads: page.items, next: page.next }
  })
}

data ThreadView is Json { id: Text, title: Text, posts: List<PostView>, next: Text? }

fn show(caller: SignedIn<Text>, request: Request, thread: Str, paging: Paging) -> ThreadView {
  members = database.members()
  database.read(request, state => {
    title = error.found(state.threads.get(thread)).title
    accepted = state.own_forms(caller)
    waiting = waiting_in(state, thread, accepted)
    page = state.posts.all().under(thread).page(paging.from, paging.limit, ((_, number), post) => {
      read_mark = state.own_read_mark(caller, thread, number)
      reader_view.of_post(post, accepted, read_mark, waiting[number - 1], Lookup {
        state,
        members,
        thread,
        post: number,
      })
    })

    ThreadView { id: thread, title, posts: page.items, next: page.next }
  })
}

// This covers the whole thread, since a reply may be waiting on a post from an earlier page.
fn waiting_in(state: State, thread: Str, accepted: [Form]) -> List<Number?> {
  var parents = List<Number?>(), is_available = List<Bool>()
  for row in state.posts.all().under(thread) {
    post = row.value()
    parents.push(post.depends_on())
    is_available.push(post.is_available(accepted))
  }

  replies.waiting_on(parents, is_available)
}
