// Tests of every route at once, which find the routes by themselves. If one of them can't make a
// request work, send that route one in `set_up_customer`.
import server/access_test { Customer }
import server/request_search
import server/scenarios { as_user }
import ./scenes {
  admit, best_file, change_password, clear_mark, deposit_with_copies, log_in, lose_files, reinstate,
  repair, set_essential, set_up_catalog, with_server, withdraw,
}

with scenarios

fn set_up_customer(name: Str) -> Customer {
  cora = set_up_catalog()
  renewed = change_password(admit(cora, name), "{name} password", "{name} password")
  (owner, spare) = (as_user(name).with_login(renewed), log_in(name))
  (item, files) = deposit_with_copies(owner, [(0, "lift")])
  lose_files(item, files, [0, 1])
  expect repair(owner, item, 0, "the original").status() == 200
  files[1].restore()
  expect clear_mark(cora, item, 1).status() == 200
  set_essential(cora, item, ["layout"])
  expect withdraw(owner, item, 1).status() == 200 and reinstate(owner, item, 1).status() == 200
  expect best_file(item, "opens=rtf") == 1
  expect owner.get("{item}/files/0").status() == 200
  expect cora.get("/accounts/{name}").status() == 200
  Customer {
    people: [owner],
    staff: [cora],
    leavers: [(spare, spare.new_request("POST", "/logout", ""))],
    staff_only: [
      "PUT /formats/:name*",
      "PUT /features/:name*",
      "PUT /converters/:name*",
      "PUT /items/:id/features",
      "DELETE /items/:id/files/:number/damage",
      "/accounts/*",
    ],
  }
}

test "each route refuses those who may not use it" {
  set_time_limit(5m)
  access_test.run(with_server, set_up_customer, [:shared("GET /*")])
}

test "no sequence of requests breaks a rule" (seed: request_search.Seed) {
  request_search.run(with_server, seed, set_up_customer)
}
