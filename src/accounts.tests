import server/scenarios { anonymous }
import ./scenes { restart, sign_up, with_server }

test "joining takes the studio's code" with scenarios {
  with_server(() => {
    form = "name=eve&password=eve+password"
    expect anonymous().post("/join", form, :form).status() == 400
    for code in ["", "studio", "studio-secret2"] {
      expect anonymous().post("/join", "{form}&code={code}", :form).status() == 403
    }

    expect anonymous().post("/join", "{form}&code=studio-secret", :form).status() == 200
  })
}

test "only the admin can remove someone else" with scenarios {
  with_server(() => {
    (ann, bo, admin) = (sign_up("ann"), sign_up("bo"), scenes.log_in("admin"))
    expect bo.delete("/members/ann").status() == 403
    expect admin.delete("/members/nobody").status() == 404
    expect admin.delete("/members/ann").status() == 204
    expect ann.get("/me/forms").status() == 401
  })
}

test "an admin is replaced by adding another, and then leaving" with scenarios {
  with_server(() => {
    restart(["ADMIN_PASSWORD=another password"])
    expect anonymous().post("/login", "name=admin&password=another+password", :form).status() == 401

    restart(["ADMIN_NAME=flo", "ADMIN_PASSWORD=flo password"])
    (first, second) = (scenes.log_in("admin"), scenes.log_in("flo"))
    expect second.delete("/members/admin").status() == 403
    expect first.delete("/me").status() == 204

    // The name is free, but brings no role with it.
    expect sign_up("admin").delete("/members/flo").status() == 403
    expect second.delete("/members/admin").status() == 204
  })
}

// The access test lets a leaver use what's shared, which here is nearly everything.
test "someone who has left or been removed is refused by every route, even on their own post"
    with scenarios {
  with_server(() => {
    ann = sign_up("ann")
    file = scenes.upload(ann, "image/png")
    thread = scenes.start_thread(ann, [scenes.image_part(file)])
    _ = scenes.help(ann, "{thread}/posts/1", "description", "a door")
    (by, path) = each(("ann", "/me"), ("admin", "/members/ann"))
    expect scenes.log_in(by).delete(path).status() == 204

    ids = [thread.trim_prefix("/threads/"), file, "1", "2"]
    for (method, pattern) in scenarios.served_routes() {
      if pattern is "/join" | "/login" | "/healthz" { continue }
      for filled in scenarios.fill_in_path(pattern, ids) {
        expect ann.call(method, filled, "").status() == 401
      }
    }

    login = "name=ann&password=ann+password"
    expect anonymous().post("/login", login, :form).status() == 401
    namesake = sign_up("ann")
    expect namesake.put("{thread}/posts/1/parts/1", scenes.text("mine")).status() == 403
    expect scenes.correct(namesake, "{thread}/posts/1", 2, "mine").status() == 403
  })
}
