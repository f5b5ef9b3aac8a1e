// How a thread's replies depend on its earlier posts.
import ./posts { Number }

// For each post of a thread in order, the number of the post that it directly depends on.
pub type Parents = List<Number?>
  where every i in 0..it.size {
    if it[i] is some(parent) { parent <= i }
  }

// Returns how many replies depend on each post, directly or through other replies.
pub fn dependent_counts(parents: Parents) -> List<Int> {
  var counts = List.filled(parents.size, 0)
  for i, parent in reverse parents {
    if parent is some(number) { counts[number - 1] += counts[i] + 1 }
  }

  counts
}

// Returns, for each post, the nearest post that it depends on and that isn't available.
pub fn waiting_on(parents: Parents, is_available: [Bool]) -> List<Number?> {
  require is_available.size == parents.size

  var waiting = List<Number?>()
  for parent in parents {
    waiting.push(
      if parent is some(number) and is_available[number - 1] { waiting[number - 1] } else { parent }
    )
  }

  waiting
}
