// A lab's vessels, and the keys with which their scripts upload.
import error
import json { Json }
import sql { Row }
import server/account { Password }
import server/api_keys_sql { Key }
import server/auth
import server/db { Page, Tx }
import server/http { Created, Request, Response, SignedIn }
import server/idempotency_sql
import server/members
import server/verbs { Verbs }
import ./access { Manager, Paging, Scientist }
import ./code { VesselCode }
import ./database { accounts }

pub fn add_routes(edit router: http.Router<Text>) {
  router.change("POST /vessels", add_vessel)
  router.query("GET /vessels", list_vessels)
  router.with(members.slow, group => group.write("POST /vessels/:vessel/keys", add_key))
  router.read_with_access("GET /vessels/:vessel/keys", list_keys)
  router.write("DELETE /vessels/:vessel/keys/:id", revoke_key)
}

data Vessel is Json, Row { code: VesselCode }

fn add_vessel(manager: Manager, edit tx: Tx, new: Vessel) -> Created<Vessel> {
  added = tx.execute_one<Vessel>("""
    insert into {manager.editable_vessels()} (code) values ({new.code})
    on conflict (lab_id, code) do nothing returning code
    """)
  Created(added else fail error.conflict("A vessel has that code.", code: "taken"))
}

fn list_vessels(scientist: Scientist, edit tx: Tx, paging: Paging) -> Page<Vessel> {
  tx.page<Vessel>(scientist.vessels(), "code", paging.page())
}

// The library knows a vessel by this id, which is unique across labs, as a code isn't.
fn device_id(manager: Manager, edit tx: Tx, vessel: VesselCode) -> Text {
  error.found(tx.one<Text>("select id from {manager.scientist.vessels()} where code = {vessel}"))
}

data NewKey is Json { label: Text, password: Password }

// A key outlasts the session that makes it, so a stolen session alone mustn't be enough.
fn add_key(caller: SignedIn<Text>, request: Request, vessel: VesselCode, new: NewKey) -> Response {
  claim before api_keys_sql.add() { members.confirm_caller returned _ }

  members.confirm_caller(request, caller, new.password, accounts)
  idempotency_sql.write(request, caller, tx => {
    manager = access.admit_manager(copy caller, edit tx)
    rights = api_keys_sql.device_key_rights(device_id(manager, edit tx, vessel))
    token = auth.new_prefixed_token("ctd_")
    options = api_keys_sql.Options { sessions: accounts.sessions() }
    key = api_keys_sql.add(edit tx, caller, new.label, token, options, rights)
    http.json(201, json.encode(key)).with_token("key", token)
  })
}

data KeyList is Json { items: List<Key> }

fn list_keys(manager: Manager, vessel: VesselCode) -> KeyList {
  id = db.snapshot(tx => device_id(manager, edit tx, vessel))
  KeyList { items: api_keys_sql.list_device_keys(id) }
}

// The library ignores an id that it doesn't know, and a mistyped one mustn't look revoked.
// This leaves the lab unlocked, since an upload holds its key while it waits for that lock.
fn revoke_key(manager: Manager, vessel: VesselCode, id: Str) {
  device = db.snapshot(tx => device_id(manager, edit tx, vessel))
  _ = error.found(api_keys_sql.list_device_keys(device).find_where(key => key.id == id))
  db.transaction(tx => api_keys_sql.revoke_device_keys(edit tx, device, id))
}
