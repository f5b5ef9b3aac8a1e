import server/scenarios
import ./scenes { accept, restart, sign_up, with_server }

test "a reader accepts only text until they say otherwise, and that survives a crash"
    with scenarios {
  with_server(() => {
    (ann, bo) = (sign_up("ann"), sign_up("bo"))
    expect ann.get("/me/forms").json_at("accepts") == "[]"

    accept(ann, `["caption","image","caption"]`)
    expect ann.put("/me/forms", `{"accepts":["smell"]}`).status() == 400
    restart()
    expect ann.get("/me/forms").json_at("accepts") == `["image","caption"]`
    expect bo.get("/me/forms").json_at("accepts") == "[]"
  })
}
