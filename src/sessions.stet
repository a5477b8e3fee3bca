// A scientist's own account: signing in and out, and changing their password.
import json { Json }
import server/account { Password }
import server/db { Tx }
import server/http { Anyone, NoLimit, Request, Response, SignedIn }
import server/members
import server/row
import server/verbs { Verbs }
import ./access { Role, Scientist }
import ./database { accounts }

pub fn add_routes(edit router: http.Router<Text>) {
  router.with(members.slow, group => {
    group.write("POST /login", log_in)
    group.write("POST /password", change_password)
  })

  router.write("POST /logout", log_out)
  router.query("GET /me", show_self)
}

// The reply to a request that begins a session, to which the library adds its token.
pub fn welcome(status: u16, id: Str) -> Response {
  http.json(status, json.object().put("id", id).finish())
}

data Login is Json { name: Text, password: Password }

// The library slows down anyone who is guessing.
fn log_in(_: Anyone<NoLimit>, request: Request, sent: Login) -> Response {
  login = members.Login(sent.name, sent.password)
  members.log_in(request, login, accounts, (_, member) => welcome(200, member.id))
}

fn log_out(caller: SignedIn<Text>, request: Request) -> Response {
  members.log_out(request, caller, accounts)
}

data NewPassword is Json { password: Password, new_password: Password }

fn change_password(caller: SignedIn<Text>, request: Request, sent: NewPassword) -> Response {
  members.new_password(
    request,
    caller,
    sent.password,
    sent.new_password,
    accounts,
    (tx, member) => {
      access.cancel_invitations(caller, edit tx)
      welcome(200, member.id)
    },
  )
}

data Me is Json { id: Text, role: Role, lab: Text }

fn show_self(scientist: Scientist, edit tx: Tx) -> Me {
  lab = row.required(tx.one<Text>("select name from {scientist.own_lab()}"))
  Me { id: scientist.id, role: scientist.role, lab }
}
