// A write has a CPU limit, and other writers wait for it. So one whose work grows with what a
// member has piled up first slows everyone down, and in the end can never succeed.
import sim
import server/scenarios { Reply, TestClient, day, hour, wait }
import ./scenes { blind, reader, screenshot, start_thread, text, with_server }

// The bytes that each write allocated. Unlike a time, that's the same on any machine.
data Costs { bytes: List<Int> = [] }

fn Costs.send(edit self, request: fn() -> Reply) -> Reply {
  var sent: Reply? = none
  @bytes.push(sim.bytes_allocated(() => { sent = request() }))
  reply = sent else panic("the request was made")
  expect reply.status() < 300
  reply
}

// Makes each kind of write, and leaves one more of each kind of row.
fn write_everything(ann: TestClient, thread: Str) -> Costs {
  var costs = Costs {}
  uploader = ann.with_header("content-type", "image/png")
  _ = costs.send(() => uploader.call_with_bytes("POST", "/files", "never posted"))
  _ = costs.send(() => ann.put("/me/forms", "\{\"accepts\":{blind}}"))
  _ = costs.send(() => scenes.try_posting(ann, [text("a")]))

  (first, second) = (screenshot(ann), screenshot(ann))
  posted = costs.send(() => ann.post("{thread}/posts/1/replies", "\{\"parts\":[{first}]}"))
  post = "{thread}/posts/{posted.int_at("post")}"
  _ = costs.send(() => ann.put("{post}/parts/1", second))

  description = scenes.alternative(2, "description", "a door", none)
  for _ in 0..2 {
    _ = costs.send(() => ann.post("{post}/parts/1/alternatives", description))
  }

  _ = costs.send(() => ann.delete("{post}/alternatives/3"))
  _ = costs.send(() => ann.put("{post}/read", "\{\"version\":4,\"shown_in\":{blind}}"))
  _ = costs.send(() => scenes.correct(ann, post, 4, "a red door"))
  costs
}

// Twice leaves room for the server's background work, which is counted too.
fn Costs.check_against(self, first: Costs) {
  for i, bytes in @bytes { expect bytes <= 2 * first.bytes[i] }
}

test "no write costs more for what its member wrote before, that day or earlier" with scenarios {
  set_time_limit(8m)
  with_server(() => {
    ann = reader("ann", blind)
    thread = start_thread(ann, [text("one")])
    first = write_everything(ann, thread)
    for _ in 0..1_200 { _ = write_everything(ann, thread) }
    write_everything(ann, thread).check_against(first)

    // In a scene, the first write after a long wait is dear whatever it is, so Bo makes that one.
    wait(day + hour)
    _ = reader("bo", blind)
    write_everything(ann, thread).check_against(first)
  })
}
