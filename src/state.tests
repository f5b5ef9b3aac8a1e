// These tests break each rule in `State.rules` on purpose. The routes never do, so nothing else
// would notice if a rule were weakened or removed.
import format
import ./stretches { Stretch }
import ./submissions { NewParts }

// Returns the rule that `member` would break by this edit.
fn broken_by(before: State, member: Str, make_edit: fn(edit State)) -> Text? {
  role = if member == "admin" { admin_role } else { 0 }
  var after = copy before, tx = saved_state.fake_tx(member, Moment.epoch(), role)
  make_edit(edit after)
  saved_state.run_rules(before, after, edit tx)
  tx.broken_rule.map(rule => "{rule.text()}")
}

fn is_allowed(before: State, member: Str, make_edit: fn(edit State)) -> Bool {
  broken_by(before, member, make_edit) is none
}

fn picture(file: Str, essential: Bool = true) -> NewPart {
  NewPart { content: format.Flat(Content.image(parts.Picture { file })), essential }
}

// A post with these pictures, the first of which the helpers have described in turn.
fn described(author: Str, pictures: NewParts, helpers: [Str] = []) -> Post {
  var post = Post(author, Moment.epoch(), none, pictures)
  description = NewAlternative { version: 1, form: :description, text: "a door", stretch: none }
  for helper in helpers { _ = post.add_alternative(helper, 1, description) }
  post
}

fn state_with(post: Post) -> State {
  var state = State {}
  state.posts.put(("t", 1), post)
  state
}

// Returns the rule that `member` would break by saving one post over another.
fn broken_by_saving(member: Str, was: Post, now: Post) -> Text? {
  broken_by(state_with(was), member, state => state.posts.put(("t", 1), now))
}

test "a thread stays" {
  var before = state_with(described("ann", [picture("f")]))
  before.add_thread("t", "A bug")
  expect is_allowed(before, "bo", state => state.add_thread("u", "Another"))
  expect broken_by(before, "ann", state => state.threads.remove("t")) == "a thread stays"
}

test "a post stays, and only its author can change a part" {
  rule = "a post stays, and only its author can change a part"
  was = described("ann", [picture("f"), picture("g")])
  for new in [picture("h"), picture("g", essential: false)] {
    var now = copy was
    _ = now.replace_part("ann", 2, new)
    expect broken_by_saving("ann", was, now) is none and broken_by_saving("bo", was, now) == rule
    expect broken_by_saving("admin", was, now) == rule
  }

  expect broken_by_saving("bo", was, described("ann", [picture("f")])) == rule
  expect broken_by_saving("ann", was, described("bo", [picture("f"), picture("g")])) == rule
  expect broken_by(state_with(was), "ann", state => state.posts.remove(("t", 1))) == rule
  expect broken_by(state_with(was), "bo", state => state.posts.put(("t", 2), was)) == rule
}

test "new content leaves earlier alternatives stale, and nothing brings them back" {
  rule = "new content leaves earlier alternatives stale"
  was = described("ann", [picture("f")], ["bo"])
  var replaced = copy was
  _ = replaced.replace_part("ann", 1, picture("g"))
  expect broken_by_saving("ann", was, replaced) is none

  expect broken_by_saving("ann", was, described("ann", [picture("g")], ["bo"])) == rule
  expect broken_by_saving("ann", replaced, described("ann", [picture("g")], ["bo", "bo"])) == rule

  // Its id would be reused.
  expect broken_by_saving("ann", was, described("ann", [picture("f")])) == rule
}

const alternatives_rule = "an alternative is only added, corrected or withdrawn, by someone who may"

test "an alternative is only added by its helper, or withdrawn by them, the author or the admin" {
  rule = alternatives_rule
  (bare, helped) = (described("ann", [picture("f")]), described("ann", [picture("f")], ["bo"]))
  expect broken_by_saving("bo", bare, helped) is none
    and broken_by_saving("cy", bare, helped) == rule
  expect broken_by_saving("admin", bare, helped) == rule

  var withdrawn = copy helped
  withdrawn.withdraw_alternative("bo", 2)
  for member in ["ann", "bo", "admin"] {
    expect broken_by_saving(member, helped, withdrawn) is none
  }

  expect broken_by_saving("cy", helped, withdrawn) == rule
  expect broken_by_saving("bo", withdrawn, helped) == rule
}

test "a file or an alternative's words can't be swapped behind their id" {
  var before = state_with(described("ann", [picture("f")], ["bo"]))
  first = MediaFile {
    file: attachments.fake_file("first"),
    media_type: "image/png",
    uploaded_at: Moment.epoch(),
  }

  before.files.put("f", first)
  second = MediaFile { ..first, file: attachments.fake_file("second") }
  expect is_allowed(before, "ann", state => state.files.put("g", second))
  expect not is_allowed(before, "ann", state => state.files.put("f", second))

  words = Written { helper: "bo", text: "a window" }
  expect is_allowed(before, "bo", state => state.words.put(("t", 1, 3), words))
  expect not is_allowed(before, "bo", state => state.words.put(("t", 1, 2), words))
}

test "only a member can change what they accept" {
  expect is_allowed(State {}, "ann", state => state.accepted_forms.put("ann", [:audio]))
  expect not is_allowed(State {}, "bo", state => state.accepted_forms.put("ann", [:audio]))
}

test "a read mark is the reader's own, and for a post that they could use" {
  var before = state_with(described("cy", [picture("f")]))
  before.accepted_forms.put("ann", [:image])

  mark = ReadMark { version: 1, shown_in: [:image] }
  expect is_allowed(before, "ann", state => state.read_marks.put(("ann", "t", 1), mark))
  expect not is_allowed(before, "bo", state => state.read_marks.put(("ann", "t", 1), mark))
  expect not is_allowed(before, "bo", state => state.read_marks.put(("bo", "t", 1), mark))
  expect not is_allowed(before, "ann", state => state.read_marks.put(("ann", "t", 2), mark))
  for unusable in [ReadMark { ..mark, version: 2 }, ReadMark { ..mark, shown_in: [] }] {
    expect not is_allowed(before, "ann", state => state.read_marks.put(("ann", "t", 1), unusable))
  }
}

test "a member's posts and alternatives share one quota" {
  var before = State {}
  text: Words = "a".repeat(9_000)
  post = Post("ann", Moment.epoch(), none, [
    NewPart { content: format.Flat(Content.text(parts.Writing { text })) },
  ])
  for number in 1..10_000 { before.posts.put(("t", number), post) }

  expect is_allowed(before, "ann", state => state.posts.put(("u", 1), post))
  before.words.put(("t", 1, 2), Written { helper: "ann", text: "a" })
  expect not is_allowed(before, "ann", state => state.posts.put(("u", 1), post))
  expect is_allowed(before, "bo", state => state.words.put(("t", 1, 3), Written {
    helper: "bo",
    text,
  }))
}

// Ann's post of one sound, for which Bo has sent a file of two cues.
fn subtitled() -> State {
  clip = NewPart { content: format.Flat(Content.audio(parts.Clip { file: "f", duration_ms: 9 })) }
  var state = state_with(Post("ann", Moment.epoch(), none, [clip]))
  _ = state.add_batch(saved_state.fake_tx("bo", Moment.epoch()), "t", 1, 1, two_cues)
  state
}

const cue = NewCue { stretch: Stretch { start_ms: 1, end_ms: 2 }, text: "a creak" }
const two_cues = NewBatch { version: 1, form: :caption, is_complete: true, cues: [cue, cue] }

// The same, where Bo's quota has room for just one more cue, or 1,007 bytes.
fn nearly_at_quota() -> State {
  var state = subtitled()
  expect state.bytes_written_by("bo") == 2 * 1_007

  for id in 1..=9_999 {
    state.words.put(("u", 1, id), Written { helper: "bo", text: "a".repeat(9_000) })
  }

  state.words.put(("v", 1, 2), Written { helper: "bo", text: "a".repeat(5_979) })
  state
}

test "all of a file's cues have to fit in its helper's quota" {
  before = nearly_at_quota()
  bo = saved_state.fake_tx("bo", Moment.epoch())
  one_cue = NewBatch { ..two_cues, cues: [cue] }
  expect is_allowed(before, "bo", state => { _ = state.add_batch(bo, "t", 1, 1, one_cue) })
  expect broken_by(before, "bo", state => { _ = state.add_batch(bo, "t", 1, 1, two_cues) })
    == "You have written as much as one member may."
}

test "a correction takes the old words' place in its helper's quota" {
  (before, bo) = (nearly_at_quota(), saved_state.fake_tx("bo", Moment.epoch()))
  longest = "a".repeat(cue.text.size + 1_007)
  expect is_allowed(before, "bo", state => {
    _ = state.correct_alternative(bo, "t", 1, 2, longest)
  })

  expect broken_by(before, "bo", state => {
    _ = state.correct_alternative(bo, "t", 1, 2, longest + "a")
  }) == "You have written as much as one member may."
}

test "nobody else can save a correction under its helper's name" {
  was = described("ann", [picture("f")], ["bo"])
  var corrected = copy was
  _ = corrected.correct_alternative("bo", 2)
  expect broken_by_saving("bo", was, corrected) is none
  for other in ["ann", "cy", "admin"] {
    expect broken_by_saving(other, was, corrected) == alternatives_rule
  }
}

test "a correction is never forgotten, even when its alternative is withdrawn" {
  var corrected = described("ann", [picture("f")], ["bo"])
  _ = corrected.correct_alternative("bo", 2)
  var withdrawn = copy corrected, forgetful = described("ann", [picture("f")], ["bo", "bo"])
  withdrawn.withdraw_alternative("bo", 3)
  for id in [2, 3] { forgetful.withdraw_alternative("bo", id) }

  expect broken_by_saving("bo", corrected, withdrawn) is none
  expect broken_by_saving("bo", corrected, forgetful) == "a correction is never forgotten"
}

test "words that were saved before they'd be refused count, and can be corrected" {
  var state = subtitled()
  saved: Words = each("[missing]", "\u{200b}")
  state.words.put(("t", 1, 2), Written { helper: "bo", text: saved })
  state.withdraw_alternative(saved_state.fake_tx("bo", Moment.epoch()), "t", 1, 3)
  expect state.post("t", 1).is_available([:caption]) and state.words_of("t", 1, 2) == saved

  id = state.correct_alternative(saved_state.fake_tx("bo", Moment.epoch()), "t", 1, 2, "a creak")
  expect state.post("t", 1).is_available([:caption]) and state.words_of("t", 1, id) == "a creak"
}

test "a file that's withdrawn no longer counts toward its helper's quota, and others still do" {
  var state = subtitled()
  _ = state.add_batch(saved_state.fake_tx("cy", Moment.epoch()), "t", 1, 1, two_cues)
  state.withdraw_batch(saved_state.fake_tx("ann", Moment.epoch()), "t", 1, 2)
  expect state.bytes_written_by("bo") == 0 and state.bytes_written_by("cy") == 2 * 1_007
}

test "a stale alternative that's deleted no longer counts toward its helper's quota" {
  var state = state_with(Post("ann", Moment.epoch(), none, [picture("f")]))
  (ann, bo) =
    (saved_state.fake_tx("ann", Moment.epoch()), saved_state.fake_tx("bo", Moment.epoch()))
  for file in ["g", "h"] {
    version = state.post("t", 1).version
    description = NewAlternative { version, form: :description, text: "a door", stretch: none }
    for _ in 0..1_200 { _ = state.add_alternative(bo, "t", 1, 1, description) }

    state.add_upload(ann, file, MediaFile {
      file: attachments.fake_file(file),
      media_type: "image/png",
      uploaded_at: Moment.epoch(),
    })

    state.replace_part(ann, "t", 1, 1, picture(file))
  }

  expect state.bytes_written_by("bo") == 2_000 * 1_006
}

test "a removed member's private rows are deleted, and nobody else's are" {
  var state = State {}, tx = saved_state.fake_tx("ann", Moment.epoch())
  for member in ["ann", "bo"] {
    state.accepted_forms.put(member, [:audio])
    for number in 1..=1500 {
      state.read_marks.put((member, "t", number), ReadMark { version: 1, shown_in: [] })
    }
  }

  while state.remove_member(edit tx, "ann") {}
  expect state.read_marks.size() == 1500 and state.read_marks.count_under("bo") == 1500
  expect state.accepted_forms.all().keys() == ["bo"]
}
