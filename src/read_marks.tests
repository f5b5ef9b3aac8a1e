import tasks
import server/scenarios
import ./scenes {
  blind, deaf, has_read, help, mark_read, reader, screenshot, sees_and_hears, start_thread, text,
  with_server,
}
import ./studio { Studio }

test "a post can be marked read only in a version that the reader could use" with scenarios {
  with_server(() => {
    Studio { ann, bo, thread, .. } = Studio.with_screenshot()
    post = "{thread}/posts/1"
    expect mark_read(bo, post, 1).text_at("error") == "not_available"

    // Bo's screen still shows the bare screenshot, and so does Ann's, but she can use it.
    _ = help(ann, post, "description", "a door")
    expect mark_read(bo, post, 1).text_at("error") == "changed" and not has_read(bo, thread)
    expect mark_read(ann, post, 1).status() == 204 and has_read(ann, thread)

    expect mark_read(bo, post, 3).status() == 409
    expect mark_read(bo, post, 2).status() == 204 and has_read(bo, thread)
  })
}

test "a post is unread again once what the reader relied on is gone" with scenarios {
  with_server(() => {
    Studio { ann, bo, thread, .. } = Studio.with_screenshot()
    post = "{thread}/posts/1"
    wrong = help(ann, post, "description", "a window").int_at("id")
    for client in [ann, bo] { expect mark_read(client, post, 2).status() == 204 }

    _ = help(ann, post, "description", "a door")
    expect has_read(bo, thread)
    expect ann.delete("{post}/alternatives/{wrong}").status() == 204
    expect has_read(ann, thread) and not has_read(bo, thread)

    expect mark_read(bo, post, 3).status() == 204
    expect ann.put("{post}/parts/1", text("never mind")).status() == 204
    expect not has_read(ann, thread) and not has_read(bo, thread)
    expect mark_read(bo, post, 3).text_at("error") == "changed"
  })
}

test "a form that the reader adds doesn't count until they've been shown the post in it"
    with scenarios {
  with_server(() => {
    Studio { ann, bo, thread, .. } = Studio.with_screenshot()
    scenes.accept(bo, "[]")
    post = "{thread}/posts/1"
    _ = help(ann, post, "description", "a door")
    for added in [`["image"]`, `["description"]`] {
      on_screen = bo.get(thread).json_at("posts.0.shown_in")
      scenes.accept(bo, added)
      expect mark_read(bo, post, 2, on_screen).text_at("error") == "changed"
      expect bo.put("{post}/read", `{"version":2}`).status() == 400 and not has_read(bo, thread)

      expect bo.get(thread).json_at("posts.0.shown_in") == added
      expect mark_read(bo, post, 2, added).status() == 204 and has_read(bo, thread)
    }

    // Nor does one that they've dropped.
    expect mark_read(bo, post, 2, `["image"]`).text_at("error") == "changed"
  })
}

test "a mark goes by the forms that the reader accepts now, and a late one can't undo it"
    with scenarios {
  with_server(() => {
    ann = reader("ann", deaf)
    thread = start_thread(ann, [screenshot(ann)])
    post = "{thread}/posts/1"
    expect mark_read(ann, post, 1).status() == 204
    _ = help(ann, post, "description", "a door")
    scenes.accept(ann, blind)
    expect not has_read(ann, thread)

    scenes.accept(ann, deaf)
    for version in [2, 1] { expect mark_read(ann, post, version).status() == 204 }
    scenes.accept(ann, blind)
    expect has_read(ann, thread)
  })
}

test "a late mark does replace a newer one that no longer counts" with scenarios {
  with_server(() => {
    ann = reader("ann", blind)
    thread = start_thread(ann, [screenshot(ann)])
    post = "{thread}/posts/1"
    _ = help(ann, post, "description", "a door")
    expect mark_read(ann, post, 2).status() == 204
    scenes.accept(ann, sees_and_hears)
    expect not has_read(ann, thread)
    expect mark_read(ann, post, 1).status() == 204 and has_read(ann, thread)
  })
}

test "a mark that races with a replacement leaves the post unread" with scenarios {
  with_server(() => {
    Studio { ann, bo, thread, .. } = Studio.posting(_ => [text("look")])
    (post, picture) = ("{thread}/posts/1", screenshot(ann))
    (replaced, _) = simulate(
      only: [],
      () => tasks.all(() => ann.put("{post}/parts/1", picture), () => mark_read(bo, post, 1)),
    )
    expect replaced.status() == 204 and not has_read(bo, thread)
  })
}
