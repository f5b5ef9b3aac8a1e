import tasks
import server/scenarios { TestClient, anonymous }
import ./scenes { reply_to, sign_up, start_thread, text, try_posting, with_server }

test "a thread is read in pages, oldest post first, and outlasts its author" with scenarios {
  with_server(() => {
    (ann, bo) = (sign_up("ann"), sign_up("bo"))
    thread = start_thread(ann, [text("one")])
    expect reply_to(bo, thread, 1, [text("two")]) == 2
      and reply_to(bo, thread, 2, [text("three")]) == 3

    first = bo.get("{thread}?limit=2")
    expect first.int_at("posts.size") == 2 and first.text_at("posts.0.author") == "ann"
    second = bo.get("{thread}?from={first.text_at("next")}")
    expect second.text_at("posts.0.parts.0.text") == "three"
      and second.int_at("posts.0.reply_to") == 2
    expect bo.get("/threads").int_at("threads.0.posts") == 3
    expect anonymous().get(thread).status() == 401

    expect ann.delete("/me").status() == 204
    expect bo.get(thread).text_at("posts.0.parts.0.text") == "one"
  })
}

test "a post with nothing to read, or nothing to answer, is refused" with scenarios {
  with_server(() => {
    ann = sign_up("ann")
    thread = start_thread(ann, [text("one")])
    for parts in [
      "",
      text(" "),
      `{"kind":"text","text":"a","essential":false}`,
      `{"kind":"smell"}`,
    ] {
      expect ann.post("{thread}/posts/1/replies", "\{\"parts\":[{parts}]}").status() == 400
    }

    expect ann.post("{thread}/posts/2/replies", "\{\"parts\":[{text("a")}]}").status() == 404
    expect ann.get("/threads/nothing").status() == 404
  })
}

test "a page has 1 to 200 items, a title up to 200 characters, and a post up to 20 parts"
    with scenarios {
  with_server(() => {
    ann = sign_up("ann")
    for list in ["/threads", start_thread(ann, [text("one")]), "/queue"] {
      statuses = [0, 1, 200, 201].map(limit => ann.get("{list}?limit={limit}").status())
      expect statuses == [400, 200, 200, 400]
    }

    (title, parts) = ("é".repeat(200), List.filled(20, text("a")))
    expect try_posting(ann, parts, title).status() == 201
    expect try_posting(ann, parts, title + "é").status() == 400
    expect try_posting(ann, parts + [text("a")], title).status() == 400
  })
}

fn reply_once(client: TestClient, thread: Str, i: Int) -> scenarios.Reply {
  client.with_header("idempotency-key", "key-{i}")
    .post("{thread}/posts/1/replies", "\{\"parts\":[{text("reply {i}")}]}")
}

test "whatever fails, an acknowledged reply is kept and a retry doesn't post it twice"
    with scenarios {
  with_server(() => {
    ann = sign_up("ann")
    thread = start_thread(ann, [text("one")])
    replies = simulate(() => tasks.map_index(3, i => reply_once(ann, thread, i)))
    for i, sent in replies {
      if sent.end is :status(201) { expect ann.get(thread).contains("reply {i}") }
    }

    numbers = tasks.map_index(3, i => reply_once(ann, thread, i).int_at("post"))
    expect numbers.sorted() == [2, 3, 4] and ann.get(thread).int_at("posts.size") == 4
  })
}

test "a reply says which unavailable post it's waiting on, unless it stands alone" with scenarios {
  with_server(() => {
    (ann, bo) = (sign_up("ann"), scenes.reader("bo", scenes.blind))
    thread = start_thread(ann, [scenes.screenshot(ann)])
    _ = reply_to(ann, thread, 1, [text("see the corner?")])
    _ = reply_to(ann, thread, 2, [text("yes")])
    _ = ann.post(
      "{thread}/posts/1/replies",
      "\{\"stands_alone\":true,\"parts\":[{text("new build")}]}",
    )

    later = bo.get("{thread}?from={bo.get("{thread}?limit=2").text_at("next")}")
    expect later.int_at("posts.0.waiting_on") == 1 and later.json_at("posts.0.available") == "true"
    expect not later.json_at("posts.1").contains("waiting_on")

    _ = scenes.help(ann, "{thread}/posts/1", "description", "a door")
    expect not bo.get(thread).contains("waiting_on")
  })
}
