// Signing up and logging in. Whoever signs up is a dealer, until the master gives them another
// role.
import error
import json { Json }
import server/http { Anyone, NoLimit, Request, Response, SignedIn }
import server/members
import server/saved_state { Tx }
import server/verbs { Verbs }
import ./state { database, Role }

// The master may do all that a designer may.
pub type Designer = verbs.HasRole<Text, 1>
expect Int(Role.designer) == 1

// `main` sets the staff role to the master's.
pub type Master = http.Staff<Text>

pub fn add_routes(edit router: http.Router<Text>) {
  router.write("POST /logout", log_out)
  router.write("PUT /members/:name/role", set_role)

  // These hash a password, so they get a longer time limit.
  router.with(members.slow, group => {
    group.write("POST /join", join)
    group.write("POST /login", log_in)
  })
}

// server/members limits the rate of these two itself.
fn join(_: Anyone<NoLimit>, request: Request) -> Response {
  members.sign_up_by_name(request, database)
}

fn log_in(_: Anyone<NoLimit>, request: Request) -> Response {
  members.log_in_by_name(request, database)
}

fn log_out(caller: SignedIn<Text>, request: Request) -> Response {
  members.log_out(request, caller, database)
}

pub fn caller_name(tx: Tx) -> Text {
  tx.members.get(tx.user_id)?.name else panic("a signed-in caller is a member")
}

data NewRole is Json { role: Role }

fn set_role(master: Master, request: Request, name: Str, new: NewRole) -> Response {
  database.write(request, master, (_, tx) => {
    member = error.found(tx.members.by_name(name))
    members.set_role(edit tx, member.id, Int(new.role), members.as_staff(master), database)
    http.empty(204)
  })
}
