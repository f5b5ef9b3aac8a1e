// Stretches of a clip, and what some of them leave uncovered.
import json { Json }

const longest_clip_ms = 24 * 60 * 60 * 1000

pub type Position = Int where 0 <= it <= longest_clip_ms
pub type Length = Int where 1 <= it <= longest_clip_ms

// The end isn't included, so two stretches that touch leave no hole.
pub data Stretch { start_ms: Position, end_ms: Position } where start_ms < end_ms
pub Stretch is Json

pub spec fn includes(stretches: [Stretch], instant: Int) -> Bool {
  any stretch in stretches { stretch.start_ms <= instant < stretch.end_ms }
}

// Returns the holes that `covered` leaves in a clip, in order and each as long as it can be.
// `covered` may overlap, and be in any order.
pub fn uncovered(length: Length, covered: [Stretch]) -> List<Stretch> {
  claim every instant: Int {
    includes(result, instant) == (0 <= instant < length and not includes(covered, instant))
  }

  in_order = covered.sorted_by(stretch => stretch.start_ms)
  var holes = List<Stretch>(), reached: Position = 0
  for done, stretch in in_order {
    invariant every instant: Int {
      includes(holes, instant)
        == (0 <= instant < min(reached, length) and not includes(in_order, instant))
    }

    invariant every i in 0..done { in_order[i].end_ms <= reached }

    hole_end = min(stretch.start_ms, length)
    if reached < hole_end { holes.push(Stretch { start_ms: reached, end_ms: hole_end }) }
    reached = max(reached, stretch.end_ms)
  }

  if reached < length { holes.push(Stretch { start_ms: reached, end_ms: length }) }
  holes
}

// Joins the stretches that touch or overlap, and puts them in order.
pub fn merged(length: Length, stretches: [Stretch]) -> List<Stretch> {
  claim every instant: Int {
    includes(result, instant) == (instant < length and includes(stretches, instant))
  }

  uncovered(length, uncovered(length, stretches))
}

// Returns each cue's stretch with the pauses that go to it. A pause goes to the first cue that ends
// where it starts, or if it opens the clip, to the first that starts where it ends.
pub fn with_pauses(length: Length, cues: [Stretch]) -> List<Stretch> {
  require every cue in cues { cue.end_ms <= length }

  List.filled_by(cues.size, i => {
    (cue, earlier) = (cues[i], cues[..i])
    opens = earlier.all(other => other.start_ms != cue.start_ms)
      and cues.all(other => other.start_ms >= cue.start_ms)
    ends_first = earlier.all(other => other.end_ms != cue.end_ms)
    Stretch {
      start_ms: if opens { 0 } else { cue.start_ms },
      end_ms: if ends_first { next_cued(length, cues, cue.end_ms) } else { cue.end_ms },
    }
  })
}

// Returns the first instant from `from` on that a cue has, or else the clip's end.
fn next_cued(length: Length, cues: [Stretch], from: Position) -> Position {
  var next: Position = length
  for cue in cues {
    if cue.end_ms > from { next = min(next, max(cue.start_ms, from)) }
  }

  next
}
