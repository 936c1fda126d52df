// Changing a password, on the real server.
import json
import tasks
import server/scenarios { Reply, TestClient, anonymous, as_user, power_loss, start }
import ./scenes { admit, change_password, log_in, sign_up, with_server }

with scenarios

fn credentials(name: Str, password: Str) -> Text {
  json.object().put("name", name).put("password", password).finish()
}

fn try_login(name: Str, password: Str) -> Reply {
  anonymous().post("/login", credentials(name, password))
}

// 200 while a member's token works, and 401 once it doesn't.
fn session_status(client: TestClient) -> Int { client.get("/endangered").status() }

test "a new password ends the account's earlier sessions, and nobody else's" {
  with_server(() => {
    cora = log_in("cora")
    (first, second) = (admit(cora, "ann"), log_in("ann"))
    changed = change_password(first, "ann password", "a better password")
    expect changed.status() == 200
    if each(false, true) {
      power_loss()
      start([])
    }

    expect session_status(as_user("ann").with_login(changed)) == 200 and session_status(cora) == 200
    expect session_status(first) == 401 and session_status(second) == 401
    expect try_login("ann", "ann password").status() == 401

    login = try_login("ann", "a better password")
    expect login.status() == 200
    expect login.body.replace(login.text_at("token"), changed.text_at("token")) == changed.body
  })
}

test "a refused change leaves the password and the sessions as they were" {
  with_server(() => {
    (first, second) = (admit(log_in("cora"), "ann"), log_in("ann"))
    for guess in ["not her password", "x", ""] {
      wrong = change_password(first, guess, "a better password")
      expect wrong.status() == 403 and wrong.text_at("error") == "bad_password"
    }

    expect change_password(first, "ann password", "x").status() == 400
    expect first.post("/password", `{"password":"ann password"}`).status() == 400
    expect first.post("/password", `{"new_password":"a better password"}`).status() == 400
    expect change_password(anonymous(), "ann password", "a better password").status() == 401

    expect session_status(first) == 200 and session_status(second) == 200
    expect try_login("ann", "a better password").status() == 401
    expect try_login("ann", "ann password").status() == 200
  })
}

fn expect_to_be_judged_as_in_joining(password: Str) {
  with_server(() => {
    changed = change_password(sign_up("ann"), "ann password", password)

    // With this name, the two bodies are the same size, so they reach the limit together.
    joined = anonymous().post("/join", credentials("b".repeat(20), password))
    if joined.status() == 200 {
      expect changed.status() == 200 and try_login("ann", password).status() == 200
    } else {
      expect changed.status() == joined.status() and changed.body == joined.body
    }
  })
}

test "a short or a very long new password is judged as in joining" {
  expect_to_be_judged_as_in_joining("x".repeat(each(0, 1, 7, 8, 2000, 4096, 4097, 60_000, 70_000)))
}

test "so is any new password" (password: Text) { expect_to_be_judged_as_in_joining(password) }

test "an applicant or a head curator changes their password, and a restart doesn't undo it" {
  with_server(() => {
    (name, client) = each(("bo", sign_up("bo")), ("cora", log_in("cora")))
    expect change_password(client, "{name} password", "a better password").status() == 200
    power_loss()
    start([])
    expect try_login(name, "{name} password").status() == 401
    expect try_login(name, "a better password").status() == 200
  })
}

test "of two changes at the same time, just one is made, and only its token works" {
  with_server(() => {
    sessions = [admit(log_in("cora"), "ann"), log_in("ann")]
    replies = simulate(only: [], () => {
      tasks.map_index(2, i => change_password(sessions[i], "ann password", "new password {i}"))
    })

    expect replies.count(reply => reply.status() == 200) == 1
    for i, reply in replies {
      expect session_status(sessions[i]) == 401
      if reply.status() == 200 {
        expect session_status(as_user("ann").with_login(reply)) == 200
        expect try_login("ann", "new password {i}").status() == 200
      } else {
        expect try_login("ann", "new password {i}").status() == 401
      }
    }
  })
}
