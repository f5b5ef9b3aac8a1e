// A post's room for alternatives.
part of posts

// A post's alternatives are limited apart, so that a replaced clip's leave room for the new one's.
const max_current = 2_000
const max_stale = 2_000

fn Post.check_room(self, wanted: Size) {
  if @parts.sum(each => each.current_count()) + wanted > max_current {
    fail error.conflict(
      "The post has too many alternatives. Withdraw some.",
      code: "too_many_alternatives",
    )
  }
}

// ## What the claims mean by a post's room
// These restate the rules above on purpose, and call none of them.

spec fn current_of(part: Part) -> Int {
  part.alternatives.count(each => parts.is_current(each, part))
}

spec fn current_in(listed: [Part]) -> Int { listed.sum(part => current_of(part)) }

spec fn stale_of(part: Part) -> Int {
  part.alternatives.count(each => not parts.is_current(each, part))
}

spec fn stale_in(listed: [Part]) -> Int { listed.sum(part => stale_of(part)) }
