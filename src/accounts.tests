import server/scenarios { anonymous }
import ./scenes { sign_up, with_server }

test "joining takes the studio's code" with scenarios {
  with_server(() => {
    form = "name=eve&password=eve+password"
    expect anonymous().post("/join", form, :form).status() == 400
    for code in ["", "studio", "studio-secret2"] {
      expect anonymous().post("/join", "{form}&code={code}", :form).status() == 403
    }

    expect anonymous().post("/join", "{form}&code=studio-secret", :form).status() == 200
  })
}

test "only the admin can remove someone else" with scenarios {
  with_server(() => {
    (ann, bo, admin) = (sign_up("ann"), sign_up("bo"), scenes.log_in("admin"))
    expect bo.delete("/members/ann").status() == 403
    expect admin.delete("/members/nobody").status() == 404
    expect admin.delete("/members/ann").status() == 204
    expect ann.get("/me/forms").status() == 401
  })
}
