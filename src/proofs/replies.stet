// Why `dependent_counts` is right. It takes in each post's link to its parent, from the last post
// to the first, and its counts are always right for the links that it has taken in.
part of replies

// Like `depends_on`, but it follows only the links of the posts from `first` on.
spec fn is_linked(parents: [Number?], reply: Int, post: Int, first: Int) -> Bool {
  claim if result { post < reply and first <= reply }
  decreases reply

  if not (0 <= reply < parents.size and first <= reply) { return false }
  parent = parents[reply] else return false
  parent <= reply and (parent - 1 == post or is_linked(parents, parent - 1, post, first))
}

spec fn linked_count(parents: [Number?], post: Int, first: Int) -> Int {
  range_list(0, parents.size).count(reply => is_linked(parents, reply, post, first))
}

proof fn all_are_linked(parents: [Number?]) {
  claim every post in 0..parents.size {
    linked_count(parents, post, 0) == dependents_of(parents, post)
  }

  prove every post in 0..parents.size {
    linked_count(parents, post, 0) == dependents_of(parents, post)
  } by {
    prove every reply in 0..parents.size {
      is_linked(parents, reply, post, 0) == depends_on(parents, reply, post)
    }
  }
}

// The link from `i` gives its parent `i` itself and all that was linked to `i`, none of which the
// parent had before.
proof fn one_more_link(parents: Parents, i: Int) {
  require 0 <= i < parents.size
  claim every post in 0..parents.size {
    linked_count(parents, post, i)
      == linked_count(parents, post, i + 1)
        + if parents[i] == post + 1 { linked_count(parents, i, i + 1) + 1 } else { 0 }
  } by {
    count_below(parents, i, post, parents.size)
  }
}

proof fn count_below(parents: Parents, i: Int, post: Int, end: Int) {
  require 0 <= i < parents.size and 0 <= post < parents.size and 0 <= end <= parents.size
  claim range_list(0, end).count(reply => is_linked(parents, reply, post, i))
    == range_list(0, end).count(reply => is_linked(parents, reply, post, i + 1))
      + if parents[i] == post + 1 {
        range_list(0, end).count(reply => is_linked(parents, reply, i, i + 1)) + Int(i < end)
      } else {
        0
      }

  decreases end

  if end > 0 {
    count_below(parents, i, post, end - 1)
    link_of(parents, i, post, end - 1)
  }
}

proof fn link_of(parents: Parents, i: Int, post: Int, reply: Int) {
  require 0 <= i < parents.size and 0 <= post < parents.size and 0 <= reply < parents.size
  claim Int(is_linked(parents, reply, post, i))
    == Int(is_linked(parents, reply, post, i + 1))
      + Int(parents[i] == post + 1 and (reply == i or is_linked(parents, reply, i, i + 1)))
  decreases reply

  if parents[reply] is some(parent) { link_of(parents, i, post, parent - 1) }
}
