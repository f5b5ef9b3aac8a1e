import server/scenarios { TestClient, becomes_true }
import ./scenes {
  blind, deaf, help, optional, reader, reply_to, screenshot, sign_up, sound, start_thread, text,
  with_server,
}

// Each gap's track, readers and dependent replies, in the queue's order.
fn queue_of(helper: TestClient, query: Str = "") -> List<Text> {
  queue = helper.get("/queue{query}")
  List.filled_by(queue.int_at("gaps.size"), i => {
    ["track", "readers", "dependent_replies"]
      .map(field => queue.text_at("gaps.{i}.{field}"))
      .join(" ")
  })
}

test "gaps are ranked by the readers and the dependent replies that they hold up" with scenarios {
  with_server(() => {
    (ann, _, _, di) = (sign_up("ann"), reader("bo", blind), reader("cy", deaf), reader("di", deaf))
    picture = start_thread(ann, [screenshot(ann)])
    clip = start_thread(ann, [sound(ann, 1000)])
    expect queue_of(ann) == ["audio 2 0", "image 1 0"]

    _ = reply_to(ann, picture, 1, [text("see the corner?")])
    expect queue_of(ann) == ["audio 2 0", "image 1 1"]  // A tie goes to more readers.
    _ = reply_to(ann, picture, 2, [text("yes")])
    expect queue_of(ann) == ["image 1 2", "audio 2 0"]
    expect queue_of(ann, "?skip=1") == ["audio 2 0"] and queue_of(ann, "?skip=3") == []
    expect queue_of(ann, "?limit=1") == ["image 1 2"]

    _ = help(ann, "{picture}/posts/1", "description", "a door")
    _ = help(ann, "{clip}/posts/1", "caption", "a creak")
    expect queue_of(ann) == []

    _ = ann.put("{clip}/posts/1/parts/1", sound(ann, 1000))
    expect queue_of(ann) == ["audio 2 0"]
    _ = di.delete("/me")
    expect becomes_true(10s, () => queue_of(ann) == ["audio 1 0"])
  })
}

test "of two equal gaps the older comes first, and an optional part isn't queued" with scenarios {
  with_server(() => {
    ann = reader("ann", blind)
    first = start_thread(ann, [text("one"), optional(screenshot(ann))])
    second = start_thread(ann, [screenshot(ann)])
    scenarios.wait(1s)
    _ = reply_to(ann, first, 1, [screenshot(ann)])
    expect ann.get("/queue").int_at("total") == 2
    expect second == "/threads/{ann.get("/queue").text_at("gaps.0.thread")}"
  })
}

test "a gap says which forms would close it, where, and for how many" with scenarios {
  with_server(() => {
    ann = reader("ann", `["caption"]`)
    _ = (reader("bo", `["transcript"]`), reader("cy", `["caption","transcript"]`))
    _ = (reader("di", `["transcript"]`), reader("ed", `["image"]`))  // Nothing could help Ed.
    post = "{start_thread(ann, [sound(ann, 100)])}/posts/1"
    _ = help(ann, post, "caption", "a creak", (10, 60))
    _ = help(ann, post, "transcript", "a slam", (50, 100))

    queue = ann.get("/queue")
    expect queue_of(ann) == ["audio 4 0"] and queue.int_at("gaps.0.remedies.size") == 2
    expect queue.json_at("gaps.0.remedies.0")
      == `{"form":"transcript","readers":3,"stretches":[{"start_ms":0,"end_ms":50}]}`
    expect queue.int_at("gaps.0.remedies.1.readers") == 2
    expect queue.json_at("gaps.0.remedies.1.stretches")
      == `[{"start_ms":0,"end_ms":10},{"start_ms":60,"end_ms":100}]`
  })
}
