// How a thread's replies depend on its earlier posts.
part proofs/replies

import ./posts { Number }

// For each post of a thread in order, the number of the post that it directly depends on.
pub type Parents = List<Number?>
  where every i in 0..it.size {
    if it[i] is some(parent) { parent <= i }
  }

// Whether one post depends on another, directly or through other replies. Both are indexes.
pub spec fn depends_on(parents: [Number?], reply: Int, post: Int) -> Bool {
  decreases reply

  if not (0 <= reply < parents.size) { return false }
  parent = parents[reply] else return false
  parent <= reply and (parent - 1 == post or depends_on(parents, parent - 1, post))
}

pub spec fn dependents_of(parents: [Number?], post: Int) -> Int {
  range_list(0, parents.size).count(reply => depends_on(parents, reply, post))
}

// Returns how many replies depend on each post, directly or through other replies.
pub fn dependent_counts(parents: Parents) -> List<Int> {
  claim result.size == parents.size
  claim every post in 0..parents.size { result[post] == dependents_of(parents, post) }

  var counts = List.filled(parents.size, 0)
  for i, parent in reverse parents {
    invariant every post in 0..parents.size { counts[post] == linked_count(parents, post, i) }

    proof one_more_link(parents, i)
    if parent is some(number) { counts[number - 1] += counts[i] + 1 }
  }

  proof all_are_linked(parents)
  counts
}

// Returns, for each post, the nearest post that it depends on and that isn't available.
pub fn waiting_on(parents: Parents, is_available: [Bool]) -> List<Number?> {
  require is_available.size == parents.size

  var waiting = List<Number?>()
  for parent in parents {
    waiting.push(
      if parent is some(number) and is_available[number - 1] { waiting[number - 1] } else { parent }
    )
  }

  waiting
}
