// These tests break each rule in `State.rules` on purpose. The routes never do, so nothing else
// would notice if a rule were weakened or removed.
import format

// Returns whether the rules let `member` make this edit.
fn is_allowed(before: State, member: Str, make_edit: fn(edit State)) -> Bool {
  var after = copy before, tx = saved_state.fake_tx(member, Moment.epoch())
  make_edit(edit after)
  saved_state.run_rules(before, after, edit tx)
  tx.broken_rule is none
}

test "only a member can change what they accept" {
  expect is_allowed(State {}, "ann", state => state.accepted_forms.put("ann", [:audio]))
  expect not is_allowed(State {}, "bo", state => state.accepted_forms.put("ann", [:audio]))
}

test "a read mark is the reader's own, and for a post that they could use" {
  var before = State {}
  screenshot = NewPart { content: format.Flat(Content.image(parts.Picture { file: "f" })) }
  before.posts.put(("t", 1), Post("cy", Moment.epoch(), none, [screenshot]))
  before.accepted_forms.put("ann", [:image])

  mark = ReadMark { version: 1, shown_in: [:image] }
  expect is_allowed(before, "ann", state => state.read_marks.put(("ann", "t", 1), mark))
  expect not is_allowed(before, "bo", state => state.read_marks.put(("ann", "t", 1), mark))
  expect not is_allowed(before, "bo", state => state.read_marks.put(("bo", "t", 1), mark))
  expect not is_allowed(before, "ann", state => state.read_marks.put(("ann", "t", 2), mark))
  for unusable in [ReadMark { ..mark, version: 2 }, ReadMark { ..mark, shown_in: [] }] {
    expect not is_allowed(before, "ann", state => state.read_marks.put(("ann", "t", 1), unusable))
  }
}

test "a member's posts and alternatives share one quota" {
  var before = State {}
  text: Words = "a".repeat(9_000)
  post = Post("ann", Moment.epoch(), none, [
    NewPart { content: format.Flat(Content.text(parts.Writing { text })) },
  ])
  for number in 1..10_000 { before.posts.put(("t", number), post) }

  expect is_allowed(before, "ann", state => state.posts.put(("u", 1), post))
  before.words.put(("t", 1, 2), Written { helper: "ann", text: "a" })
  expect not is_allowed(before, "ann", state => state.posts.put(("u", 1), post))
  expect is_allowed(before, "bo", state => state.words.put(("t", 1, 3), Written {
    helper: "bo",
    text,
  }))
}

test "a removed member's private rows are deleted, and nobody else's are" {
  var state = State {}, tx = saved_state.fake_tx("ann", Moment.epoch())
  for member in ["ann", "bo"] {
    state.accepted_forms.put(member, [:audio])
    for number in 1..=1500 {
      state.read_marks.put((member, "t", number), ReadMark { version: 1, shown_in: [] })
    }
  }

  while state.remove_member(edit tx, "ann") {}
  expect state.read_marks.size() == 1500 and state.read_marks.count_under("bo") == 1500
  expect state.accepted_forms.all().keys() == ["bo"]
}
