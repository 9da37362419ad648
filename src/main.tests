// Tests of the server as a whole.
import server/scenarios { anonymous }
import ./scenes { log_in, with_server }

with scenarios

test "a token works from logging in to logging out" {
  with_server(() => {
    expect anonymous().post("/login", `{"name":"admin","password":"a guess"}`).status() == 401
    admin = log_in("admin")
    expect admin.post("/logout", "").status() == 204
    expect admin.get("/rules").status() == 401
  })
}
