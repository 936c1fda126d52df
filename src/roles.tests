// Joining, and the roles that curators give, through the real server.
import server/scenarios { anonymous }
import ./scenes { format_body, log_in, set_role, sign_up, with_server }

with scenarios

test "a curator admits libraries, and is appointed and dismissed by the head curator" {
  with_server(() => {
    (cora, ann, carl) = (log_in("cora"), sign_up("ann"), sign_up("carl"))
    expect cora.get("/accounts/ann").text_at("role") == "applicant"
    expect set_role(ann, "ann", "library") == 403
    expect set_role(cora, "nobody", "library") == 404

    expect set_role(cora, "carl", "curator") == 200
    expect set_role(carl, "ann", "library") == 200
    expect carl.get("/accounts/ann").text_at("role") == "library"
    expect ann.put("/formats/odt", format_body("safe")).status() == 403
    expect carl.put("/formats/odt", format_body("safe")).status() == 200
    expect set_role(carl, "cora", "applicant") == 403
    expect set_role(carl, "ann", "head_curator") == 403

    expect set_role(cora, "carl", "applicant") == 200
    expect carl.put("/formats/odt", format_body("obsolete")).status() == 403
  })
}

test "only a head curator gives a role above library, or changes a curator's" {
  with_server(() => {
    (cora, carl, _) = (log_in("cora"), sign_up("carl"), sign_up("ann"))
    roles = ["applicant", "library", "curator", "head_curator"]
    (giver, held, given) = (each(2, 3), each(0..4), each(0..4))
    expect set_role(cora, "carl", roles[giver]) == 200 and set_role(cora, "ann", roles[held]) == 200

    reply = carl.put("/accounts/ann/role", "\{\"role\":\"{roles[given]}\"}")
    now = cora.get("/accounts/ann").text_at("role")
    if held < giver and (given <= 1 or giver == 3) {
      expect reply.status() == 200 and now == roles[given]
    } else {
      expect reply.status() == 403 and reply.text_at("error") == "outranked" and now == roles[held]
    }
  })
}

test "an account isn't named by an email address" {
  with_server(() => {
    refused = anonymous().post("/join", `{"name":"ann@example.org","password":"ann password"}`)
    expect refused.status() == 400 and refused.text_at("error") == "bad_name"
  })
}
