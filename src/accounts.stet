// Signing in, and the clerks' accounts. Nobody joins by themselves: the chief clerk adds them.
import json { Json }
import server/account
import server/http { Anyone, NoLimit, Request, Response, SignedIn, Staff }
import server/members
import server/verbs { Verbs }
import ./state { chief_role, database }

pub fn add_routes(edit router: http.Router<Text>) {
  router.write("POST /logout", log_out)
  router.read("GET /clerks", list_clerks)
  router.write("DELETE /clerks/:id", dismiss_clerk)

  // These hash a password, so they get a longer time limit.
  router.with(members.slow, group => {
    group.write("POST /login", log_in)
    group.write("POST /password", change_password)
    group.write("POST /clerks", add_clerk)
  })
}

// server/members limits the rate of this itself.
fn log_in(_: Anyone<NoLimit>, request: Request) -> Response {
  members.log_in_by_name(request, database)
}

fn log_out(caller: SignedIn<Text>, request: Request) -> Response {
  members.log_out(request, caller, database)
}

data NewPassword is Json { password: account.Password, new_password: account.Password }

fn change_password(caller: SignedIn<Text>, request: Request, form: NewPassword) -> Response {
  members.new_password(request, caller, form.password, form.new_password, database, (_, member) => {
    member.to_response()
  })
}

fn add_clerk(chief: Staff<Text>, request: Request) -> Response {
  name = account.text_in(request, "name")
  hash = members.hash_password(account.text_in(request, "password"), database)
  database.write(request, chief, (_, tx) => {
    members.add_account(edit tx, name, hash, database).to_member().to_response(201)
  })
}

data ClerkView { id: Text, name: Text, is_chief: Bool, is_dismissed: Bool }
data ClerkList is Json { clerks: List<ClerkView> }

fn list_clerks(_: SignedIn<Text>) -> ClerkList {
  clerks = database.members().list().items.map(member => ClerkView {
    id: member.id,
    name: member.name,
    is_chief: member.role >= chief_role,
    is_dismissed: member.disabled,
  })

  ClerkList { clerks }
}

// The account is disabled and not removed, since meetings' records say who did what.
fn dismiss_clerk(chief: Staff<Text>, request: Request, id: Str) -> Response {
  permission = members.as_staff(chief)
  database.write(request, chief, (_, tx) => {
    members.disable(edit tx, id, permission, database)
    http.empty(204)
  })
}
