// Stretches of a clip, and what some of them leave uncovered.
import json { Json }

const longest_clip_ms = 24 * 60 * 60 * 1000

pub type Position = Int where 0 <= it <= longest_clip_ms
pub type Length = Int where 1 <= it <= longest_clip_ms

// The end isn't included, so two stretches that touch leave no hole.
pub data Stretch { start_ms: Position, end_ms: Position } where start_ms < end_ms
pub Stretch is Json

pub spec fn includes(stretches: [Stretch], instant: Int) -> Bool {
  any stretch in stretches { stretch.start_ms <= instant < stretch.end_ms }
}

// Returns the holes that `covered` leaves in a clip, in order and each as long as it can be.
// `covered` may overlap, and be in any order.
pub fn uncovered(length: Length, covered: [Stretch]) -> List<Stretch> {
  claim every instant: Int {
    includes(result, instant) == (0 <= instant < length and not includes(covered, instant))
  }

  in_order = covered.sorted_by(stretch => stretch.start_ms)
  var holes = List<Stretch>(), reached: Position = 0
  for done, stretch in in_order {
    invariant every instant: Int {
      includes(holes, instant)
        == (0 <= instant < min(reached, length) and not includes(in_order, instant))
    }

    invariant every i in 0..done { in_order[i].end_ms <= reached }

    hole_end = min(stretch.start_ms, length)
    if reached < hole_end { holes.push(Stretch { start_ms: reached, end_ms: hole_end }) }
    reached = max(reached, stretch.end_ms)
  }

  if reached < length { holes.push(Stretch { start_ms: reached, end_ms: length }) }
  holes
}

// Joins the stretches that touch or overlap, and puts them in order.
pub fn merged(length: Length, stretches: [Stretch]) -> List<Stretch> {
  claim every instant: Int {
    includes(result, instant) == (instant < length and includes(stretches, instant))
  }

  uncovered(length, uncovered(length, stretches))
}

// Returns each cue's stretch with the pauses that go to it. A pause goes to the first cue that ends
// where it starts, or if it opens the clip, to the first that starts where it ends.
pub fn with_pauses(length: Length, cues: [Stretch]) -> List<Stretch> {
  require every cue in cues { cue.end_ms <= length }
  claim result.size == cues.size and every i, covers in result {
    every instant: Int {
      (covers.start_ms <= instant < covers.end_ms) == belongs_to(i, instant, length, cues)
    }
  }

  // A pause has none of the cues in it, so it never hides the loss of one that is withdrawn.
  claim every i, covers in result {
    every instant in covers.start_ms..covers.end_ms {
      if includes(cues, instant) { cues[i].start_ms <= instant < cues[i].end_ms }
    }
  }

  // No pause is left over.
  claim if cues.size > 0 {
    every instant in 0..length { includes(result, instant) }
  }

  prove every instant in 0..length {
    if cues.size > 0 {
      any i in 0..cues.size { belongs_to(i, instant, length, cues) }
    }
  } by {
    has_a_cue(instant, length, cues)
  }

  List.filled_by(cues.size, i => {
    (cue, earlier) = (cues[i], cues[..i])
    opens = earlier.all(other => other.start_ms != cue.start_ms)
      and cues.all(other => other.start_ms >= cue.start_ms)
    ends_first = earlier.all(other => other.end_ms != cue.end_ms)
    Stretch {
      start_ms: if opens { 0 } else { cue.start_ms },
      end_ms: if ends_first { next_cued(length, cues, cue.end_ms) } else { cue.end_ms },
    }
  })
}

// Returns the first instant from `from` on that a cue has, or else the clip's end.
fn next_cued(length: Length, cues: [Stretch], from: Position) -> Position {
  claim result <= length and every cue in cues {
    if cue.end_ms > from { result <= max(cue.start_ms, from) }
  }

  claim result == length
    or any cue in cues { cue.end_ms > from and result == max(cue.start_ms, from) }

  var next: Position = length
  for cue in cues {
    if cue.end_ms > from { next = min(next, max(cue.start_ms, from)) }
  }

  next
}

// Whether an instant is in a cue, or in a pause that goes to it.
pub spec fn belongs_to(index: Int, instant: Int, length: Int, cues: [Stretch]) -> Bool {
  cue = cues.get(index) else return false
  if instant < cue.start_ms {
    instant >= 0
      and is_silent(0, cue.start_ms, cues)
      and every i in 0..index { cues[i].start_ms != cue.start_ms }
  } else if instant >= cue.end_ms {
    instant < length
      and is_silent(cue.end_ms, instant + 1, cues)
      and every i in 0..index { cues[i].end_ms != cue.end_ms }
  } else {
    true
  }
}

spec fn is_silent(from: Int, to: Int, cues: [Stretch]) -> Bool {
  every cue in cues { cue.end_ms <= from or to <= cue.start_ms }
}

proof fn has_a_cue(instant: Int, length: Int, cues: [Stretch]) {
  require 0 <= instant < length
  claim if cues.size > 0 {
    any i in 0..cues.size { belongs_to(i, instant, length, cues) }
  }

  if cues.size > 0 {
    prove belongs_to(owner_of(instant, cues), instant, length, cues)
  }
}

// Of the cues that have started, it's the first that ends last. If none has, it's the first to
// start.
spec fn owner_of(instant: Int, cues: [Stretch]) -> Int {
  claim if cues.size > 0 {
    0 <= result < cues.size and every i, cue in cues {
      if i < result {
        rank(cue, instant) < rank(cues[result], instant)
      } else {
        rank(cue, instant) <= rank(cues[result], instant)
      }
    }
  }

  if cues.size <= 1 { return 0 }
  (best, last) = (owner_of(instant, cues[..cues.size - 1]), cues.size - 1)
  if rank(cues[last], instant) > rank(cues[best], instant) { last } else { best }
}

spec fn rank(cue: Stretch, instant: Int) -> Int {
  if cue.start_ms <= instant { cue.end_ms } else { -cue.start_ms }
}
