import server/scenarios { anonymous, kill, start }
import ../scenes { sign_up, with_server }

test "logging out ends only that session, even after a kill" with scenarios {
  with_server(() => {
    (joined, logged_in) = (sign_up("ann"), scenes.log_in("ann"))
    expect joined.post("/logout", "").status() == 204
    if each(false, true) {
      kill()
      start([])
    }

    expect joined.get("/feed").status() == 401 and logged_in.get("/feed").status() == 200
    expect anonymous().get("/healthz").status() == 200
  })
}
