// Tests of the whole server, which find each route by themselves.
import server/access_test { Customer }
import server/request_search
import server/scenarios { Reply, TestClient, anonymous }
import server/two_worlds
import ./scenes { blind, log_in, reader, reply_to, start_thread, text, with_server }

// Sends a working request to each route that the searches couldn't work out by themselves.
fn set_up_member(name: Str) -> Customer {
  (member, spare) = (reader(name, blind), log_in(name))
  thread = start_thread(member, [scenes.video(member, 2), text("{name} found a bug")])
  _ = reply_to(member, thread, 1, [text("{name} found another")])
  _ = reply_to(member, thread, 1, [scenes.screenshot(member)])
  for form in ["description", "caption"] {
    _ = scenes.help(member, "{thread}/posts/1", form, "{name} helps")
  }

  _ = member.put("{thread}/posts/2/parts/1", text("{name} corrects it"))
  _ = scenes.mark_read(member, "{thread}/posts/1", 3)
  file = scenes.one_cue("{name} subtitles it", scenes.first_ms)
  _ = scenes.send_subtitles(member, "{thread}/posts/1/parts/1", "version=1&form=caption", file)
  _ = scenes.correct(member, "{thread}/posts/1", 4, "{name} corrects a cue")

  Customer {
    people: [member],
    staff: [log_in("admin")],
    staff_only: ["/members/*"],
    leavers: [(spare, spare.new_request("POST", "/logout", ""))],
  }
}

test "strangers are kept out, and members out of each other's private data" with scenarios {
  set_time_limit(5m)
  access_test.run(with_server, set_up_member, [
    :shared("/threads/*"),
    :shared("/files/:id"),
    :shared_reply("GET /queue"),
  ])
}

test "no sequence of requests breaks a rule" (seed: request_search.Seed) with scenarios {
  request_search.run(with_server, seed, set_up_member)
}

test "nobody else can tell what Ann has read" with scenarios {
  set_time_limit(2m)
  two_worlds.run(with_server, worlds => {
    (ann, bo) = (reader("ann", blind), reader("bo", blind))
    thread = start_thread(bo, [text("hello")])
    _ = worlds.secretly(
      owner: ann,
      outsiders: [bo, anonymous()],
      () => scenes.mark_read(ann, "{thread}/posts/1", 1),
    )

    // The search can't make up these requests.
    _ = reply_to(bo, thread, 1, [scenes.screenshot(bo)])
    _ = scenes.help(bo, "{thread}/posts/2", "description", "a door")
    subtitle_a_reply(bo, thread)
    expect bo.delete("/members/ann").status() == 403
  })
}

// No helper could close a gap for Ann in either world, so even the queue's counts have to be equal.
test "nobody else can tell which forms Ann accepts" with scenarios {
  set_time_limit(5m)
  two_worlds.run(with_server, worlds => {
    (ann, bo) = (scenes.sign_up("ann"), reader("bo", blind))
    thread = start_thread(ann, [scenes.screenshot(ann), scenes.video(ann, 2)])
    _ = scenes.help(ann, "{thread}/posts/1", "description", "a door")
    _ = worlds.secretly_either(
      owner: ann,
      outsiders: [bo, log_in("admin"), anonymous()],
      () => ann.put("/me/forms", `{"accepts":["audio"]}`),
      () => ann.put("/me/forms", `{"accepts":["image","video"]}`),
    )

    send_hard_requests(bo, thread)
  })
}

// Removing a member takes them out of the counts, which does tell, as README.md says.
test "the queue doesn't tell which member needs which forms" with scenarios {
  set_time_limit(5m)
  two_worlds.run(
    with_server,
    worlds => {
      (ann, bo, cy) = (scenes.sign_up("ann"), reader("bo", blind), scenes.sign_up("cy"))
      thread = start_thread(ann, [scenes.video(ann, 2)])
      _ = scenes.help(ann, "{thread}/posts/1", "caption", "a creak", (0, 1))
      _ = worlds.secretly_either(
        owner: ann,
        outsiders: [bo, log_in("admin"), anonymous()],
        () => set_blind_and_deaf(ann, cy),
        () => set_blind_and_deaf(cy, ann),
      )

      expect bo.get("/queue").int_at("total") == 2
      send_hard_requests(bo, thread)
    },
    except: ["DELETE /members/:name"],
  )
}

fn set_blind_and_deaf(first: TestClient, second: TestClient) -> Reply {
  scenes.accept(first, blind)
  second.put("/me/forms", "\{\"accepts\":{scenes.deaf}}")
}

// The search can't make these up, since their inputs have to agree with each other.
fn send_hard_requests(outsider: TestClient, thread: Str) {
  _ = scenes.help(outsider, "{thread}/posts/1", "description", "a wall")
  _ = scenes.mark_read(outsider, "{thread}/posts/1", 3)
  _ = reply_to(outsider, thread, 1, [text("which door?")])
  subtitle_a_reply(outsider, thread)
}

fn subtitle_a_reply(outsider: TestClient, thread: Str) {
  part = "{thread}/posts/{reply_to(outsider, thread, 1, [scenes.sound(outsider, 2)])}/parts/1"
  file = scenes.one_cue("a creak", scenes.first_ms)
  _ = scenes.send_subtitles(outsider, part, "version=1&form=caption", file)
}
