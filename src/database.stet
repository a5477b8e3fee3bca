// The tables, and the settings of the scientists' accounts.
import server/api_keys_sql
import server/db
import server/idempotency_sql
import server/jobs_sql
import server/members_sql
import server/owned
import server/session_sql

pub const accounts = members_sql.Accounts {}

pub type Migrations {}

// At startup the server runs any of these that it hasn't run before. To change a table, add a step
// at the end, and never edit one that has run.
pub Migrations is db.Schema {
  steps = [
    db.app_id("a8172ce6b6ca9e51"),
    idempotency_sql.create_table,
    members_sql.create_table,
    session_sql.create_table,
    owned.create_memberships_table,
    db.step("create_lab", "create table lab (id text primary key, name text not null)"),
    db.step(
      "create_invitation",
      """
        create table invitation (
          code_hash bytea primary key,
          lab_id text not null references lab,
          role text not null,
          invited_by text not null,
          expires_at timestamptz not null,
          foreign key (lab_id, invited_by) references st_seat (tenant, who) on delete cascade);
        create index invitation_by_sender on invitation (lab_id, invited_by)
        """,
    ),
    api_keys_sql.create_table,
    db.step(
      "create_vessel",
      """
        create table vessel (
          id uuid primary key default gen_random_uuid(),
          lab_id text not null references lab,
          code text not null,
          unique (lab_id, code))
        """,
    ),
    db.step(
      "create_cruise",
      """
        create table cruise (
          lab_id text not null references lab,
          code text not null,
          settings jsonb not null,
          primary key (lab_id, code))
        """,
    ),
    db.step(
      "create_cast",
      """
        create table ctd_cast (
          id uuid primary key default gen_random_uuid(),
          lab_id text not null,
          cruise text not null,
          station text not null,
          number bigint not null,
          vessel text not null,
          uploaded_at timestamptz not null default now(),
          raw_csv text not null,
          settings jsonb not null,
          scans bigint not null,
          spikes bigint not null,
          out_of_range bigint not null,
          bins bigint not null,
          inversions bigint not null,
          unique (lab_id, cruise, station, number, vessel),
          foreign key (lab_id, cruise) references cruise (lab_id, code),
          foreign key (lab_id, vessel) references vessel (lab_id, code));
        create table bin (
          cast_id uuid not null references ctd_cast on delete cascade,
          top_dbar numeric not null,
          bottom_dbar numeric not null,
          good_scans bigint not null,
          pressure_dbar numeric not null,
          temperature_c numeric not null,
          conductivity_s_m numeric not null,
          salinity numeric not null,
          potential_density_kg_m3 numeric not null,
          is_inversion boolean not null,
          primary key (cast_id, top_dbar))
        """,
    ),
    jobs_sql.create_calls_table,
    db.step(
      "add_cast_is_queued",
      """
        alter table ctd_cast add column is_queued boolean not null default false
        """,
    ),
  ]
}
