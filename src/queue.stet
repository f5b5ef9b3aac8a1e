// The helpers' queue: every gap, with those that hold up the most conversation first.
import json { Json }
import server/http { Request, SignedIn }
import server/verbs { Verbs }
import ./forms { Track }
import ./gaps { Group, Remedy }
import ./parts { Version }
import ./posts { Number, Post }
import ./replies
import ./state { database, State }

pub fn add_routes(edit router: http.Router<Text>) { router.read("GET /queue", show) }

data Gap {
  thread: Text,
  post: Number,
  part: Number,
  track: Track,
  posted_at: Moment,
  readers: Int,
  dependent_replies: Int,
}

// Each reader is held up at the post itself, and again at each reply that depends on it.
fn Gap.score(self) -> Int { @readers * (1 + @dependent_replies) }

// Ties go to the gap that shuts out more people, and then to the one that has waited longest.
fn ranked(take found: List<Gap>) -> List<Gap> {
  claim is_permutation(result, old found)
  claim every i in 0..result.size, j in i..result.size {
    result[i].readers * (1 + result[i].dependent_replies)
      >= result[j].readers * (1 + result[j].dependent_replies)
  }

  found.sort_by(gap => (-gap.score(), -gap.readers, gap.posted_at))
  found
}

fn all_gaps(state: State, audience: [Group]) -> List<Gap> {
  claim every gap in result { is_gap(gap, state, audience) }
  claim every thread: Text, number: Int {
    if state.threads.row(thread) is not none and state.posts.row((thread, number)) is some(post) {
      has_gaps_of(result, thread, number, post, audience)
    }
  }

  claim every i in 0..result.size, j in i..result.size {
    result[i].readers * (1 + result[i].dependent_replies)
      >= result[j].readers * (1 + result[j].dependent_replies)
  }

  threads = state.threads.all().keys()
  found = threads.flat_map(thread => gaps_in(state, thread, audience))
  prove every thread: Text {
    if state.threads.row(thread) is not none { threads.has(thread) }
  }

  prove every thread in threads {
    every gap in gaps_in(state, thread, audience) { found.has(gap) }
  }

  prove every thread in threads {
    every number: Int {
      if state.posts.row((thread, number)) is some(post) {
        has_gaps_of(gaps_in(state, thread, audience), thread, number, post, audience)
      }
    }
  }

  prove every thread in threads {
    every number: Int {
      if state.posts.row((thread, number)) is some(post) {
        has_gaps_of(found, thread, number, post, audience)
      }
    }
  }

  ranked(found)
}

fn gaps_in(state: State, thread: Str, audience: [Group]) -> List<Gap> {
  claim every gap in result { is_gap(gap, state, audience) }
  claim every number: Int {
    if state.posts.row((thread, number)) is some(post) {
      has_gaps_of(result, thread, number, post, audience)
    }
  }

  var found = List<Gap>(), parents = List<Number?>()
  for row in state.posts.all().under(thread) {
    invariant parents.size + _rest.rows_left().size() == state.posts.count_in(:under(thread))
    invariant every i, parent in parents { parent == saved_parent(state, thread, i + 1) }
    invariant every gap in found {
      gap.thread == thread and 1 <= gap.post <= parents.size and is_there(gap, state, audience)
    }

    invariant every number: Int {
      if state.posts.row((thread, number)) is some(post)
          and not _rest.rows_left().has((thread, number)) {
        has_gaps_of(found, thread, number, post, audience)
      }
    }

    (number, post) = (row.key().1, row.value())
    if number != parents.size + 1 { panic("a thread's numbers have no holes") }
    prove identical(state.posts.row((thread, number)), some(post))
    parents.push(post.depends_on())
    found.append(gaps_of(thread, number, post, audience))
  }

  prove parents == saved_parents(state, thread)
  counts = replies.dependent_counts(parents)
  for edit gap in found { gap.dependent_replies = counts[gap.post - 1] }
  found
}

// Their dependent replies are left at 0, since the later posts haven't been read yet.
fn gaps_of(thread: Str, number: Number, post: Post, audience: [Group]) -> List<Gap> {
  claim every gap in result {
    gap.thread == thread and gap.post == number and is_gap_of(gap, post, audience)
  }

  claim has_gaps_of(result, thread, number, post, audience)

  var found = List<Gap>()
  for i, part in post.parts {
    for track in part.content.tracks() {
      readers = gaps.readers_held_up(part, track, post.version, audience)
      if readers == 0 { continue }
      found.push(Gap {
        thread,
        post: number,
        part: i + 1,
        track,
        posted_at: post.posted_at,
        readers,
        dependent_replies: 0,
      })
    }
  }

  found
}

// The order changes as helpers work, so there's no cursor that could keep its place.
type PageSize = Int where 1 <= it <= 200
data Paging is http.Query { skip: Size = 0, limit: PageSize = 50 }

data Queue is Json { total: Int, gaps: List<Entry> }

data Entry {
  thread: Text,
  title: Text,
  post: Number,
  part: Number,
  version: Version,
  kind: Text,
  track: Track,
  score: Int,
  readers: Int,
  dependent_replies: Int,
  remedies: List<Remedy>,
}

fn show(_: SignedIn<Text>, request: Request, paging: Paging) -> Queue {
  database.read(request, state => page_of(state, paging))
}

fn page_of(state: State, paging: Paging) -> Queue {
  spec expected = all_gaps(state, state.audience())
  claim if succeeds {
    result.total == expected.size
      and result.gaps.size == min(paging.limit, max(expected.size - paging.skip, 0))
      and every i, entry in result.gaps { shows_gap(entry, expected[paging.skip + i], state) }
  }

  audience = state.audience()
  all = all_gaps(state, audience)
  page = all[min(paging.skip, all.size)..].first_items(paging.limit)
  Queue { total: all.size, gaps: page.map(gap => entry_for(state, gap, audience)) }
}

fn entry_for(state: State, gap: Gap, audience: [Group]) -> Entry {
  claim if succeeds { shows_gap(result, gap, state) }

  thread = state.threads.get(gap.thread) else panic("the gap was found in this thread")
  post = state.post(gap.thread, gap.post)
  part = post.parts[gap.part - 1]
  Entry {
    thread: gap.thread,
    title: thread.title,
    post: gap.post,
    part: gap.part,
    version: post.version,
    kind: part.content.kind(),
    track: gap.track,
    score: gap.score(),
    readers: gap.readers,
    dependent_replies: gap.dependent_replies,
    remedies: gaps.remedies(part, gap.track, post.version, audience),
  }
}

// ## What the claims ask of the queue

// Nobody is kept from an essential part that a helper could open to them, without helpers being
// told.
pub proof fn no_reader_is_forgotten(
  state: State,
  reader: SignedIn<Text>,
  thread: Text,
  number: Int,
  index: Int,
  track: Track,
) {
  claim if state.audience() returns audience
      and all_gaps(state, audience) returns queued
      and state.threads.row(thread) is not none
      and state.posts.row((thread, number)) is some(post)
      and post.parts.get(index) is some(part)
      and parts.has_track(part.content, track)
      and gaps.is_held_up(part, track, state.own_forms(reader), post.version) {
    any gap in queued {
      gap.thread == thread and gap.post == number and gap.part == index + 1 and gap.track == track
    }
  }
}

// The gap is really there, and its counts are right.
spec fn is_gap(gap: Gap, state: State, audience: [Group]) -> Bool {
  is_there(gap, state, audience)
    and gap.dependent_replies
      == replies.dependents_of(saved_parents(state, gap.thread), gap.post - 1)
}

spec fn is_there(gap: Gap, state: State, audience: [Group]) -> Bool {
  state.posts.row((gap.thread, gap.post)) is some(post) and is_gap_of(gap, post, audience)
}

spec fn is_gap_of(gap: Gap, post: Post, audience: [Group]) -> Bool {
  part = post.parts.get(gap.part - 1) else return false
  parts.has_track(part.content, gap.track)
    and gap.posted_at == post.posted_at
    and gap.readers > 0
    and gap.readers == gaps.count_held_up(part, gap.track, post.version, audience)
}

// `found` has every track of the post at which a reader is held up.
spec fn has_gaps_of(found: [Gap], thread: Str, number: Int, post: Post, audience: [Group]) -> Bool {
  every i in 0..post.parts.size, track: Track {
    if holds_up_anyone(post, i, track, audience) {
      any gap in found {
        gap.thread == thread and gap.post == number and gap.part == i + 1 and gap.track == track
      }
    }
  }
}

spec fn holds_up_anyone(post: Post, index: Int, track: Track, audience: [Group]) -> Bool {
  part = post.parts.get(index) else return false
  parts.has_track(part.content, track) and any group in audience {
    group.readers > 0 and gaps.is_held_up(part, track, group.accepted, post.version)
  }
}

// A helper sends `version` back with an alternative, which is refused if it's too old or too new.
spec fn shows_gap(entry: Entry, gap: Gap, state: State) -> Bool {
  (entry.thread, entry.post, entry.part, entry.track) == (gap.thread, gap.post, gap.part, gap.track)
    and state.posts.row((gap.thread, gap.post))?.version == entry.version
    and entry.readers == gap.readers
    and entry.dependent_replies == gap.dependent_replies
    and entry.score == gap.readers * (1 + gap.dependent_replies)
}

// For each post of the thread, the one that it answers, unless it stands alone.
spec fn saved_parents(state: State, thread: Str) -> [Number?] {
  range_list(1, state.posts.count_in(:under(thread)) + 1)
    .map(number => saved_parent(state, thread, number))
}

spec fn saved_parent(state: State, thread: Str, number: Int) -> Number? {
  if not (1 <= number <= Int.max_value()) { return none }
  reply_to = state.posts.row((thread, number))?.reply_to else return none
  if reply_to.stands_alone { none } else { reply_to.post }
}
