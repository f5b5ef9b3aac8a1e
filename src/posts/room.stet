// A post's room for alternatives.
part of posts

// A post's alternatives are limited apart, so that a replaced clip's leave room for the new one's.
const max_current = 2_000
const max_stale = 2_000

fn Post.check_room(self, wanted: Size) {
  if @parts.sum(each => each.current_count()) + wanted > max_current {
    fail error.conflict(
      "The post has too many alternatives. Withdraw some.",
      code: "too_many_alternatives",
    )
  }
}

// Brings the parts back within the limit on stale alternatives, once the one at `index` has new
// content. Returns those that it deletes, which are that part's oldest.
fn delete_excess_stale(edit listed: List<Part>, index: Size) -> List<Alternative> {
  // The other parts are within the limit, so this one always has enough to delete.
  proved require index < listed.size and current_of(listed[index]) == 0
  proved require stale_in(listed) - stale_of(listed[index]) <= 2_000
  claim stale_in(listed) == min(stale_in(old listed), 2_000)
  claim result.size == stale_in(old listed) - stale_in(listed)
  claim current_in(listed) == current_in(old listed)

  excess = listed.sum(each => each.stale_count()) - max_stale
  if excess <= 0 { return [] }

  deleted = copy listed[index].alternatives[..excess]
  listed[index].alternatives.remove_range(0, excess)
  deleted
}

// ## What the claims mean by a post's room
// These restate the rules above on purpose, and call none of them.

spec fn current_of(part: Part) -> Int {
  part.alternatives.count(each => parts.is_current(each, part))
}

spec fn current_in(listed: [Part]) -> Int { listed.sum(part => current_of(part)) }

spec fn stale_of(part: Part) -> Int {
  part.alternatives.count(each => not parts.is_current(each, part))
}

spec fn stale_in(listed: [Part]) -> Int { listed.sum(part => stale_of(part)) }
