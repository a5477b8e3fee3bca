// Managers invite people to their lab, and remove them.
import error
import json { Json }
import sha256
import sql { Row }
import server/account { Password }
import server/auth
import server/db { Page, Tx }
import server/http { Anyone, Request, Response }
import server/idempotency_sql
import server/members
import server/members_sql
import server/rate
import server/verbs { Verbs }
import ./access { Manager, Paging, Role, Scientist }
import ./database { accounts }
import ./sessions

pub fn add_routes(edit router: http.Router<Text>) {
  router.with(members.slow, group => {
    group.write("POST /invitations", invite)
    group.write("POST /join", join)
  })

  router.query("GET /scientists", list_scientists)
  router.change("DELETE /scientists/:id", remove_scientist)
}

const invitation_lifetime = 168h

data NewInvitation is Json { role: Role, password: Password }

// The service sends no mail, so the manager hands the code over.
fn invite(asking: Manager, request: Request, new: NewInvitation) -> Response {
  claim before access.Manager.invitations(_) { members.confirm_caller returned _ }

  members.confirm_caller(request, asking.caller, new.password, accounts)

  // If the password has changed since that check, the session has ended, and this gets 401.
  idempotency_sql.write(request, asking.caller, tx => {
    manager = access.admit_manager(copy asking.caller, edit tx)
    code = auth.new_token()
    tx.execute("""
      insert into {manager.invitations()} (code_hash, role, invited_by, expires_at)
      values ({code.hash}, {new.role}, {manager.id()}, now() + {invitation_lifetime})
      """)
    http.json_with_token(201, "code", code)
  })
}

type Joins {}

Joins is http.Limit {
  rate = rate.Rate { name: "joins", n: 600, per: 1h, burst: 600 }
}

data Join is Json { code: Text, name: Text, password: Password }

fn join(_: Anyone<Joins>, request: Request, sent: Join) -> Response {
  code_hash = sha256.sha256(sent.code)

  // Check this first too, or the sign-up's 409 would tell anyone which names are taken.
  access.check_invitation(code_hash)
  login = members.Login(sent.name, sent.password)
  members.sign_up_and_log_in(request, login, accounts, (tx, member) => {
    access.accept_invitation(edit tx, code_hash, member)
    sessions.welcome(201, member.id)
  })
}

data Colleague is Json, Row { id: Text, name: Text, role: Role }

fn list_scientists(scientist: Scientist, edit tx: Tx, paging: Paging) -> Page<Colleague> {
  colleagues: sql.Rows<Colleague> = """
    select member.id, member.name, st_seat.role
    from {scientist.memberships()} join {members_sql.member_names()} member on member.id = st_seat.who
    """
  tx.page<Colleague>(colleagues, "id", paging.page())
}

// Their sessions and their unused invitations go with their account.
fn remove_scientist(manager: Manager, edit tx: Tx, id: Str) {
  _ = error.found(
    tx.one<Text>("select who from {manager.scientist.memberships()} where who = {id}")
  )

  // So a lab always has a manager.
  if id == manager.id() {
    fail error.conflict("You can't remove yourself.", code: "is_self")
  }

  members.remove_account(edit tx, id, members.allowed_by_app(), accounts)
}
