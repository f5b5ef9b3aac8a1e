// Runs generated actions on the real server and on a plain model, and compares them after each.
// model/ has the model itself in world.tests, and a file for each other job.
import random
import server/scenarios
import ./model/actions { Action, Actions, draw, draw_for_busy_post, Plan, Spot }
import ./model/comparisons
import ./model/driver
import ./model/world { Kind, World }
import ./scenes { with_server }

fn World.follow(edit self, actions: [Action]) {
  for action in actions {
    driver.act(edit self, action)
    comparisons.check_step(self)
  }

  comparisons.check_end(self)
}

fn compare(first: Kind, actions: [Action]) {
  with_server(() => {
    var world = driver.new_world([Plan { kind: first, length: 2, is_essential: true }])
    world.follow(actions)
  })
}

test "the server agrees with a plain model" (first: Kind, actions: Actions) with scenarios {
  compare(first, actions)
}

// Generated lists are short, and seldom get as far as a mark on a screen that's out of date.
test "the server agrees with a plain model through a long conversation" with scenarios {
  set_time_limit(5m)
  var rng = random.new(each(0..12))
  compare(:video, List.filled_by(100, _ => draw(edit rng)))
}

test "the server agrees with a plain model through many corrections" with scenarios {
  set_time_limit(5m)
  var rng = random.new(each(0..6))
  compare(:audio, List.filled_by(60, _ => draw_for_busy_post(edit rng)))
}

// No drawn list is long enough to fill a post.
test "the server agrees with a plain model at a post's limits" with scenarios {
  set_time_limit(5m)
  with_server(() => {
    clip = Plan { kind: :audio, length: 2, is_essential: true }
    (first, second) = (Spot { post: 0, part: 0 }, Spot { post: 0, part: 1 })
    var world = driver.new_world([clip, clip])
    for i in 0..2_000 {
      driver.act(edit world, :help_late(i % 3, if i < 2 { first } else { second }, :caption))
    }

    // The parts share the room, and a withdrawal or a replacement frees some.
    help_first = Action.help(1, first, :transcript, 0)
    world.follow([help_first, :withdraw(none, second, 5), help_first, help_first])
    world.follow([:replace(first, clip), help_first, help_first, help_first, help_first])

    // Neither a current one nor a stale one needs room to be corrected.
    world.follow([:correct(none, second, 0, :new), :correct(none, first, 3, :new)])

    // The first leaves exactly 2,000 stale ones, and each of the others would leave more.
    world.follow([:replace(second, clip)])
    world.follow([:correct(none, first, 3, :new), :replace(first, clip)])
    world.follow([:help(2, second, :caption, 0), :replace(second, clip), :crash])

    // The replacement deletes a file's first cue, and the rest are withdrawn.
    world.follow([:look(1), :send_file(1, first, :caption, [1, 1, 3], true)])
    world.follow([:help(1, first, :caption, 0), :replace(first, clip), :withdraw_file(1, first, 0)])
  })
}
