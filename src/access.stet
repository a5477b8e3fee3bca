// Who is calling, and which rows they may reach. A statement takes each table from this module, and
// the library adds the lab's condition, so a handler can't forget it.

import error
import json { Json }
import sql { Row }
import server/api_keys_sql
import server/auth
import server/db { Tx }
import server/http { SignedIn }
import server/members
import server/members_sql
import server/owned
import server/row
import server/tables { Admits, OfTenant }
import server/verbs
import ./code { VesselCode }
import ./database { accounts }

// ## Callers

pub fn sign_in(request: http.SignInRequest) -> auth.SignIn<Text> {
  by_session = members_sql.identify_caller(request, accounts)
  if by_session is not :unknown { return by_session }

  // A key only works on a route whose options name its kind.
  api_keys_sql.by_api_key(request.bearer(), members_sql.account_of)
}

// A manager is a scientist who also looks after the lab's people and vessels.
pub type Role = scientist | manager
pub Role is Json
pub Role is Row

data Membership is Row { role: Role }
type Memberships = tables.Seats<Membership>

// Someone who is signed in, with the one lab that their account belongs to.
pub check Scientist {
  pub readonly lab: owned.Tenant,
  pub readonly id: Text,
  pub readonly role: Role,
}

pub Scientist is verbs.Caller<Text> {
  checks = ["in a lab"]

  // In a write, this also locks the lab.
  fn admit(take by: SignedIn<Text>, _: (), edit tx: Tx) -> Scientist {
    own_labs = Labs.readable_in(Memberships.tenants_of(by.owner()))
    lab_id = tx.one<Text>("select id from {own_labs}") else fail error.forbidden()
    (lab, membership) = Memberships.admit_in(edit tx, by.owner(), lab_id)
    Scientist { lab, id: by.id, role: membership.role }
  }
}

pub check Manager { pub readonly scientist: Scientist, pub readonly caller: SignedIn<Text> }

pub Manager is verbs.Caller<Text> {
  checks = ["in a lab", "manager"]

  fn admit(take by: SignedIn<Text>, _: (), edit tx: Tx) -> Manager { admit_manager(by, edit tx) }
}

pub fn admit_manager(take by: SignedIn<Text>, edit tx: Tx) -> Manager {
  scientist = Scientist.admit(copy by, (), edit tx)
  if scientist.role is not :manager { fail error.forbidden() }
  Manager { scientist, caller: by }
}

pub fn Manager.id(self) -> Str { @scientist.id }

// A script that has one of a vessel's keys.
pub check Ship { lab: owned.Tenant, pub readonly vessel: VesselCode }

// Locks the key and then the lab. It isn't a `verbs.Caller`, whose `admit` may not lock a key.
pub fn admit_ship(by: SignedIn<Text>, edit tx: Tx) -> Ship {
  device = api_keys_sql.lock_device(edit tx, by)
  lab = row.required(owned.owner_by_row_in(edit tx, Vessels.whole(), "id", device))
  tx.lock(lab)
  vessel = tx.one<VesselCode>("select code from {Vessels.readable(lab)} where id = {device}")
  Ship { lab, vessel: row.required(vessel) }
}

// Background work that one of a lab's scientists asked for.
pub check LabJob { lab: owned.Tenant }

pub fn admit_job(lab: owned.Tenant, edit tx: Tx) -> LabJob {
  tx.lock(lab)
  LabJob { lab }
}

// Reads a list's `after` and `limit` from the query string.
pub type Paging = owned.Wanted<500>

// ## Labs and their people

pub type Labs {}

Labs is tables.OfTenant {
  name = "lab"
  tenant_column = "id"
}

pub fn create_lab(edit tx: Tx, founder: members.NewMember, name: Str) {
  lab = owned.create_tenant(edit tx, founder.owner(), Role.manager.name)
  tx.execute("insert into {Labs.writable(lab)} (name) values ({name})")
}

pub fn Scientist.own_lab(self) -> sql.Rows<Labs> { Labs.readable(@lab) }

pub fn Scientist.memberships(self) -> sql.Rows<Memberships> { Memberships.readable(@lab) }

pub type Invitations {}

Invitations is tables.OfTenant {
  name = "invitation"
  tenant_column = "lab_id"
  shown_if = "invitation.expires_at > {sql.now}"
}

pub fn Manager.invitations(self) -> sql.Writable<Invitations> {
  Invitations.writable(@scientist.lab)
}

// Locks the lab, and deletes the unused invitations that the caller made.
pub fn cancel_invitations(by: SignedIn<Text>, edit tx: Tx) {
  maker = Scientist.admit(copy by, (), edit tx)
  tx.execute("delete from {Invitations.writable(maker.lab)} where invited_by = {maker.id}")
}

fn bad_invitation() -> error.Error {
  error.new(403, "That invitation is unknown, used, canceled or expired.", code: "bad_code")
}

pub fn check_invitation(code_hash: [u8; 32]) {
  if owned.owner_by_row(Invitations.whole(), "code_hash", code_hash) is none {
    fail bad_invitation()
  }
}

// Uses up the invitation, and adds the new member to its lab.
pub fn accept_invitation(edit tx: Tx, code_hash: [u8; 32], member: members.NewMember) {
  lab = owned.owner_by_row_in(edit tx, Invitations.whole(), "code_hash", code_hash)
    else fail bad_invitation()
  tx.lock(lab)
  role = tx.execute_one<Role>(
    "delete from {Invitations.writable(lab)} where code_hash = {code_hash} returning role"
  ) else fail bad_invitation()
  tx.execute("insert into {Memberships.writable(lab)} (who, role) values ({member.id}, {role})")
}

// ## Vessels

pub type Vessels {}

Vessels is tables.OfTenant {
  name = "vessel"
  tenant_column = "lab_id"
}

pub fn Scientist.vessels(self) -> sql.Rows<Vessels> { Vessels.readable(@lab) }
pub fn Manager.editable_vessels(self) -> sql.Writable<Vessels> { Vessels.writable(@scientist.lab) }

// ## Cruises and their casts

pub type Cruises {}

Cruises is tables.OfTenant {
  name = "cruise"
  tenant_column = "lab_id"
}

pub fn Scientist.cruises(self) -> sql.Rows<Cruises> { Cruises.readable(@lab) }
pub fn Scientist.editable_cruises(self) -> sql.Writable<Cruises> { Cruises.writable(@lab) }
pub fn LabJob.cruises(self) -> sql.Rows<Cruises> { Cruises.readable(@lab) }
pub fn Ship.cruises(self) -> sql.Rows<Cruises> { Cruises.readable(@lab) }

pub type Casts {}

Casts is tables.OfTenant {
  name = "ctd_cast"
  tenant_column = "lab_id"
  fixed = ["cruise", "vessel", "uploaded_at", "raw_csv"]
}

pub fn Scientist.casts(self) -> sql.Rows<Casts> { Casts.readable(@lab) }
pub fn LabJob.casts(self) -> sql.Writable<Casts> { Casts.writable(@lab) }

// package.stet lets just one module use each of these three.
pub fn Scientist.queueable_casts(self) -> sql.Writable<Casts> { Casts.writable(@lab) }
pub fn Scientist.trimmable_casts(self) -> sql.Writable<Casts> { Casts.writable(@lab) }
pub fn Scientist.correctable_casts(self) -> sql.Writable<Casts> { Casts.writable(@lab) }

pub fn Manager.deletable_casts(self) -> sql.Writable<Casts> { Casts.writable(@scientist.lab) }

pub fn Ship.own_casts(self) -> sql.Writable<Casts> {
  Casts.writable(@lab).restrict_to("vessel = {@vessel}")
}

pub type Bins {}

Bins is tables.OfParent {
  Parent = Casts
  name = "bin"
  parent_column = "cast_id"
}

// These are already found through their casts, so don't join them to the casts again. For a lab
// that's newer than its statistics, Postgres may then compare every cast with every other.
pub fn Scientist.bins(self, chosen: sql.Where<Casts>) -> sql.Rows<Bins> {
  Bins.under(Casts.as_parents(@lab).where(chosen)).readable()
}

pub fn bins_of(casts: sql.Writable<Casts>) -> sql.Writable<Bins, sql.Children> {
  Bins.under(casts.as_parents()).writable()
}

// Each station and number that a cast had before it was corrected.
pub type FormerPlaces {}

FormerPlaces is tables.OfParent {
  Parent = Casts
  name = "former_place"
  parent_column = "cast_id"
}

pub fn former_places_of(casts: sql.Writable<Casts>) -> sql.Writable<FormerPlaces, sql.Children> {
  FormerPlaces.under(casts.as_parents()).writable()
}
