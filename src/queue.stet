// The helpers' queue: every gap, with those that hold up the most conversation first.
import json { Json }
import server/http { Request, SignedIn }
import server/verbs { Verbs }
import ./forms { Track }
import ./gaps { Group, Remedy }
import ./parts { Version }
import ./posts { Number }
import ./replies
import ./state { database, State }

pub fn add_routes(edit router: http.Router<Text>) { router.read("GET /queue", show) }

data Gap {
  thread: Text,
  post: Number,
  part: Number,
  track: Track,
  posted_at: Moment,
  readers: Int,
  dependent_replies: Int,
}

// Each reader is held up at the post itself, and again at each reply that depends on it.
fn Gap.score(self) -> Int { @readers * (1 + @dependent_replies) }

// Ties go to the gap that shuts out more people, and then to the one that has waited longest.
fn ranked(take found: List<Gap>) -> List<Gap> {
  claim is_permutation(result, old found)
  claim every i in 0..result.size, j in i..result.size {
    result[i].readers * (1 + result[i].dependent_replies)
      >= result[j].readers * (1 + result[j].dependent_replies)
  }

  found.sort_by(gap => (-gap.score(), -gap.readers, gap.posted_at))
  found
}

fn gaps_in(state: State, thread: Str, audience: [Group]) -> List<Gap> {
  var found = List<Gap>(), parents = List<Number?>()
  for row in state.posts.all().under(thread) {
    post = row.value()
    parents.push(post.depends_on())
    for i, part in post.parts {
      for track in part.content.tracks() {
        readers = gaps.readers_held_up(part, track, post.version, audience)
        if readers == 0 { continue }
        found.push(Gap {
          thread,
          post: row.key().1,
          part: i + 1,
          track,
          posted_at: post.posted_at,
          readers,
          dependent_replies: 0,
        })
      }
    }
  }

  counts = replies.dependent_counts(parents)
  for edit gap in found { gap.dependent_replies = counts[gap.post - 1] }
  found
}

// The order changes as helpers work, so there's no cursor that could keep its place.
type PageSize = Int where 1 <= it <= 200
data Paging is http.Query { skip: Size = 0, limit: PageSize = 50 }

data Queue is Json { total: Int, gaps: List<Entry> }

data Entry {
  thread: Text,
  title: Text,
  post: Number,
  part: Number,
  version: Version,
  kind: Text,
  track: Track,
  score: Int,
  readers: Int,
  dependent_replies: Int,
  remedies: List<Remedy>,
}

fn show(_: SignedIn<Text>, request: Request, paging: Paging) -> Queue {
  database.read(request, state => {
    audience = state.audience()
    all = ranked(state.threads.all().keys().flat_map(thread => gaps_in(state, thread, audience)))
    page = all[min(paging.skip, all.size)..].first_items(paging.limit)
    Queue { total: all.size, gaps: page.map(gap => entry_for(state, gap, audience)) }
  })
}

fn entry_for(state: State, gap: Gap, audience: [Group]) -> Entry {
  thread = state.threads.get(gap.thread) else panic("the gap was found in this thread")
  post = state.post(gap.thread, gap.post)
  part = post.parts[gap.part - 1]
  Entry {
    thread: gap.thread,
    title: thread.title,
    post: gap.post,
    part: gap.part,
    version: post.version,
    kind: part.content.kind(),
    track: gap.track,
    score: gap.score(),
    readers: gap.readers,
    dependent_replies: gap.dependent_replies,
    remedies: gaps.remedies(part, gap.track, post.version, audience),
  }
}
