// Tests of the whole server, which find each route by themselves.
import server/access_test { Customer }
import server/request_search
import server/scenarios { anonymous }
import server/two_worlds
import ./scenes { blind, log_in, reader, reply_to, start_thread, text, with_server }

// Sends a working request to each route that the searches couldn't work out by themselves.
fn set_up_member(name: Str) -> Customer {
  (member, spare) = (reader(name, blind), log_in(name))
  thread = start_thread(member, [scenes.video(member, 2), text("{name} found a bug")])
  _ = reply_to(member, thread, 1, [text("{name} found another")])
  _ = reply_to(member, thread, 1, [scenes.screenshot(member)])
  for form in ["description", "caption"] {
    _ = scenes.help(member, "{thread}/posts/1", form, "{name} helps")
  }

  _ = member.put("{thread}/posts/2/parts/1", text("{name} corrects it"))
  _ = scenes.mark_read(member, "{thread}/posts/1", 3)

  Customer {
    people: [member],
    staff: [log_in("admin")],
    staff_only: ["/members/*"],
    leavers: [(spare, spare.new_request("POST", "/logout", ""))],
  }
}

test "strangers are kept out, and members out of each other's private data" with scenarios {
  set_time_limit(5m)
  access_test.run(with_server, set_up_member, [
    :shared("/threads/*"),
    :shared("/files/:id"),
    :shared_reply("GET /queue"),
  ])
}

test "no sequence of requests breaks a rule" (seed: request_search.Seed) with scenarios {
  request_search.run(with_server, seed, set_up_member)
}

test "nobody else can tell what Ann has read" with scenarios {
  set_time_limit(2m)
  two_worlds.run(with_server, worlds => {
    (ann, bo) = (reader("ann", blind), reader("bo", blind))
    thread = start_thread(bo, [text("hello")])
    _ = worlds.secretly(
      owner: ann,
      outsiders: [bo, anonymous()],
      () => scenes.mark_read(ann, "{thread}/posts/1", 1),
    )

    // The search can't make up these two requests.
    _ = reply_to(bo, thread, 1, [scenes.screenshot(bo)])
    _ = scenes.help(bo, "{thread}/posts/2", "description", "a door")
  })
}
