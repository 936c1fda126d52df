// Signing up, logging in, passwords, and the roles that curators give. An account is never deleted,
// since items go on naming their library.
import error
import json { Json }
import server/account
import server/http { Anyone, NoLimit, Request, Response, SignedIn, Staff }
import server/members
import server/saved_state { Tx }
import server/verbs { Verbs }
import ./access { Role }
import ./state { database }

pub fn add_routes(edit router: http.Router<Text>) {
  router.write("POST /logout", log_out)
  router.read("GET /accounts/:name", show_account)
  router.write("PUT /accounts/:name/role", set_role)

  // These hash a password, so they get a longer time limit.
  router.with(members.slow, group => {
    group.write("POST /join", join)
    group.write("POST /login", log_in)
    group.write("POST /password", change_password)
  })
}

// server/members limits the rate of these two itself.
fn join(_: Anyone<NoLimit>, request: Request) -> Response {
  // Nothing here confirms an email address, so a curator couldn't find an account that had one.
  has_at_sign = members.login_in(request, "name").name.has('@')
  error.check(not has_at_sign, "A name can't have an @ in it.", code: "bad_name")
  members.sign_up_by_name(request, database)
}

fn log_in(_: Anyone<NoLimit>, request: Request) -> Response {
  members.log_in_by_name(request, database)
}

fn log_out(caller: SignedIn<Text>, request: Request) -> Response {
  members.log_out(request, caller, database)
}

// This ends all of the caller's sessions, and replies with a new one.
fn change_password(caller: SignedIn<Text>, request: Request) -> Response {
  current = account.password_in(request)
  wanted = account.password_in(request, "new_password")
  members.new_password(
    request,
    caller,
    current,
    wanted,
    database,
    (_, member) => member.to_response(),
  )
}

data AccountReply is Json { id: Text, name: Text, role: Role }
data RoleBody is Json { role: Role }

fn show_account(_: Staff<Text>, name: Str) -> AccountReply {
  member = error.found(database.members().by_name(name))
  AccountReply { id: member.id, name: member.name, role: Role.of_rank(member.role) }
}

// Every role that a request gives goes through this.
fn give_role(edit tx: Tx, curator: Staff<Text>, id: Str, role: Role) {
  claim if succeeds and old tx.role < Role.head_curator.rank {
    every at, given in tx.members.new_roles() {
      at < (old tx).members.new_roles().size or given.role <= Role.library.rank
    }
  }

  access.check_may_give(tx, role)
  members.set_role(edit tx, id, role.rank, members.as_staff(curator), database)
}

fn set_role(curator: Staff<Text>, request: Request, name: Str, body: RoleBody) -> Response {
  database.write(request, curator, (_, tx) => {
    member = error.found(tx.members.by_name(name))
    give_role(edit tx, curator, member.id, body.role)
    http.json_of(200, AccountReply { id: member.id, name: member.name, role: body.role })
  })
}
