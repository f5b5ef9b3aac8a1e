// The routes for starting a thread, replying, replacing a part and reading.
import error
import json { Json }
import server/http { Created, Reply, Request, Response, SignedIn }
import server/members { Members }
import server/verbs { Verbs }
import ./forms { Form }
import ./parts { Version }
import ./posts { Number, Post, ReplyTo }
import ./reader_view { Lookup, PostView }
import ./replies
import ./state { database, NewTitle, State }
import ./submissions { NewPart, NewParts }

pub fn add_routes(edit router: http.Router<Text>) {
  router.write("POST /threads", start)
  router.write("POST /threads/:thread/posts/:post/replies", reply)
  router.write("PUT /threads/:thread/posts/:post/parts/:part", replace_part)
  router.read("GET /threads", list)
  router.read("GET /threads/:thread", show)
}

data NewThread is Json { title: NewTitle, parts: NewParts }
data NewReply is Json { parts: NewParts, stands_alone: Bool = false }
data Posted is Json { thread: Text, post: Number, version: Version = 1 }

fn start(caller: SignedIn<Text>, request: Request, new: NewThread) -> Response {
  database.write(request, caller, (state, tx) => {
    thread = tx.new_id()
    state.add_thread(thread, new.title)
    post = state.add_post(thread, Post(tx.user_id, tx.now, none, new.parts))
    Created(Posted { thread, post }).respond()
  })
}

fn reply(
  caller: SignedIn<Text>,
  request: Request,
  thread: Str,
  post: Number,
  new: NewReply,
) -> Response {
  database.write(request, caller, (state, tx) => {
    if not state.posts.has((thread, post)) { fail error.not_found() }
    reply_to = ReplyTo { post, stands_alone: new.stands_alone }
    number = state.add_post(thread, Post(tx.user_id, tx.now, reply_to, new.parts))
    Created(Posted { thread, post: number }).respond()
  })
}

fn replace_part(
  caller: SignedIn<Text>,
  request: Request,
  thread: Str,
  post: Number,
  part: Number,
  new: NewPart,
) -> Response {
  database.write(request, caller, (state, tx) => {
    state.replace_part(tx, thread, post, part, new)
    http.empty(204)
  })
}

type PageSize = Int where 1 <= it <= 200
data Paging is http.Query { from: Text = "", limit: PageSize = 50 }

// `unread` includes the posts that are unavailable.
data Summary is Json {
  id: Text,
  title: Text,
  posts: Int = 0,
  unread: Int = 0,
  unavailable: Int = 0,
}

data ThreadList is Json { threads: List<Summary>, next: Text? }

fn list(caller: SignedIn<Text>, request: Request, paging: Paging) -> ThreadList {
  database.read(request, state => {
    accepted = state.own_forms(caller)
    page = state.threads.all().reversed().page(paging.from, paging.limit, (id, thread) => {
      var summary = Summary { id, title: thread.title }
      for row in state.posts.all().under(id) {
        (post, read_mark) = (row.value(), state.own_read_mark(caller, id, row.key().1))
        summary.posts += 1
        if not post.is_read(read_mark, accepted) { summary.unread += 1 }
        if not post.is_available(accepted) { summary.unavailable += 1 }
      }

      summary
    })

    ThreadList { threads: page.items, next: page.next }
  })
}

data ThreadView is Json { id: Text, title: Text, posts: List<PostView>, next: Text? }

fn show(caller: SignedIn<Text>, request: Request, thread: Str, paging: Paging) -> ThreadView {
  members = database.members()
  database.read(request, state => thread_view(state, members, caller, thread, paging))
}

fn thread_view(
  state: State,
  members: Members,
  caller: SignedIn<Text>,
  thread: Str,
  paging: Paging,
) -> ThreadView {
  claim if succeeds {
    every view in result.posts { is_view_for(view, state, members, caller, thread) }
  }

  title = error.found(state.threads.get(thread)).title
  waiting = waiting_in(state, thread, state.own_forms(caller))
  page = state.posts.all().under(thread).page(paging.from, paging.limit, ((_, number), _) => {
    post_view(state, members, caller, thread, number, waiting)
  })

  ThreadView { id: thread, title, posts: page.items, next: page.next }
}

fn post_view(
  state: State,
  members: Members,
  caller: SignedIn<Text>,
  thread: Str,
  number: Int,
  waiting: [Number?],
) -> PostView? {
  claim if result is some(view) { is_view_for(view, state, members, caller, thread) }

  post = try state.posts.get((thread, number))
  read_mark = state.own_read_mark(caller, thread, number)
  lookup = Lookup { state, members, thread, post: number }
  reader_view.of_post(post, state.own_forms(caller), read_mark, waiting[number - 1], lookup)
}

// The view is of one of this thread's posts, in the caller's own forms and by their own mark.
spec fn is_view_for(
  view: PostView,
  state: State,
  members: Members,
  caller: SignedIn<Text>,
  thread: Str,
) -> Bool {
  post = state.posts.row((thread, view.number)) else return false
  accepted = state.own_forms(caller)
  reader_view.shows_post(view, post, accepted, Lookup { state, members, thread, post: view.number })
    and view.is_read == post.is_read(state.own_read_mark(caller, thread, view.number), accepted)
}

// What a reader is sent of a post doesn't depend on anyone else's forms or read marks.
pub proof fn view_keeps_secrets(
  state: State,
  other: State,
  members: Members,
  caller: SignedIn<Text>,
  thread: Str,
  number: Int,
  waiting: [Number?],
) {
  require state.is_alike_for(other, caller.id)
  claim if post_view(state, members, caller, thread, number, waiting) returns view
      and post_view(other, members, caller, thread, number, waiting) returns other_view {
    identical(view, other_view)
  }
}

// This covers the whole thread, since a reply may be waiting on a post from an earlier page.
fn waiting_in(state: State, thread: Str, accepted: [Form]) -> List<Number?> {
  var parents = List<Number?>(), is_available = List<Bool>()
  for row in state.posts.all().under(thread) {
    post = row.value()
    parents.push(post.depends_on())
    is_available.push(post.is_available(accepted))
  }

  replies.waiting_on(parents, is_available)
}
