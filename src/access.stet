// Who is calling, and which rows they may reach. A statement takes each table from this module, and
// the library adds the lab's condition, so a handler can't forget it.

import json { Json }
import sql { Row }
import server/auth
import server/db { Tx }
import server/http
import server/members
import server/members_sql
import server/owned
import server/tables
import ./database { accounts }

// ## Callers

pub fn sign_in(request: http.SignInRequest) -> auth.SignIn<Text> {
  members_sql.identify_caller(request, accounts)
}

// A manager is a scientist who also looks after the lab's people and vessels.
pub type Role = scientist | manager
pub Role is Json
pub Role is Row

// ## Labs and their people

pub type Labs {}

Labs is tables.OfTenant {
  name = "lab"
  tenant_column = "id"
}

pub fn create_lab(edit tx: Tx, founder: members.NewMember, name: Str) {
  lab = owned.create_tenant(edit tx, founder.owner(), Role.manager.name)
  tx.execute("insert into {Labs.writable(lab)} (name) values ({name})")
}
