// The tables, and the settings of the scientists' accounts.
import server/api_keys_sql
import server/db
import server/idempotency_sql
import server/jobs_sql
import server/members_sql
import server/owned
import server/session_sql

pub const accounts = members_sql.Accounts {}

pub type Migrations {}

// At startup the server runs any of these that it hasn't run before. To change a table, add a step
// at the end, and never edit one that has run.
pub Migrations is db.Schema {
  steps = [
    db.app_id("a8172ce6b6ca9e51"),
    idempotency_sql.create_table,
    members_sql.create_table,
    session_sql.create_table,
    owned.create_memberships_table,
    db.step("create_lab", "create table lab (id text primary key, name text not null)"),
    db.step(
      "create_invitation",
      """
        create table invitation (
          code_hash bytea primary key,
          lab_id text not null references lab,
          role text not null,
          invited_by text not null,
          expires_at timestamptz not null,
          foreign key (lab_id, invited_by) references st_seat (tenant, who) on delete cascade);
        create index invitation_by_sender on invitation (lab_id, invited_by)
        """,
    ),
    api_keys_sql.create_table,
    db.step(
      "create_vessel",
      """
        create table vessel (
          id uuid primary key default gen_random_uuid(),
          lab_id text not null references lab,
          code text not null,
          unique (lab_id, code))
        """,
    ),
    db.step(
      "create_cruise",
      """
        create table cruise (
          lab_id text not null references lab,
          code text not null,
          settings jsonb not null,
          primary key (lab_id, code))
        """,
    ),
    db.step(
      "create_cast",
      """
        create table ctd_cast (
          id uuid primary key default gen_random_uuid(),
          lab_id text not null,
          cruise text not null,
          station text not null,
          number bigint not null,
          vessel text not null,
          uploaded_at timestamptz not null default now(),
          raw_csv text not null,
          settings jsonb not null,
          scans bigint not null,
          spikes bigint not null,
          out_of_range bigint not null,
          bins bigint not null,
          inversions bigint not null,
          unique (lab_id, cruise, station, number, vessel),
          foreign key (lab_id, cruise) references cruise (lab_id, code),
          foreign key (lab_id, vessel) references vessel (lab_id, code));
        create table bin (
          cast_id uuid not null references ctd_cast on delete cascade,
          top_dbar numeric not null,
          bottom_dbar numeric not null,
          good_scans bigint not null,
          pressure_dbar numeric not null,
          temperature_c numeric not null,
          conductivity_s_m numeric not null,
          salinity numeric not null,
          potential_density_kg_m3 numeric not null,
          is_inversion boolean not null,
          primary key (cast_id, top_dbar))
        """,
    ),
    jobs_sql.create_calls_table,
    db.step(
      "add_cast_is_queued",
      """
        alter table ctd_cast add column is_queued boolean not null default false
        """,
    ),

    // At each commit, a cast's counts, bins and settings have to agree. A write lists its cast in
    // unchecked_cast, so that it's checked once. db_rules would run a trigger for each bin instead,
    // which doubles the time that it takes to reprocess a fine profile. 23R01 is its code for a
    // broken rule, which gets 500 and a line in the log.
    //
    // Bins of one size on one grid can't overlap, since no two of a cast's have the same top.
    db.step(
      "create_unchecked_cast",
      """
        create table unchecked_cast (id uuid primary key);
        create function check_profile() returns trigger language plpgsql as $$
        declare
          saved record;
        begin
          delete from unchecked_cast where id = new.id;
          select scans, spikes, out_of_range, bins, inversions,
            (settings ->> 'min_scans')::bigint as min_scans,
            (settings ->> 'bin_size')::numeric as bin_size,
            (settings ->> 'inversion_threshold')::numeric as threshold
          into saved from ctd_cast where id = new.id;
          if found and (
            select count(*) = saved.bins
              and count(*) filter (where is_inversion) = saved.inversions
              and least(saved.spikes, saved.out_of_range) >= 0
              and coalesce(sum(good_scans), 0) <= saved.scans - saved.spikes - saved.out_of_range
              and count(*) = count(*) filter (where
                good_scans >= saved.min_scans
                and 0 <= top_dbar and top_dbar <= pressure_dbar and pressure_dbar < bottom_dbar
                and bottom_dbar - top_dbar = saved.bin_size
                and mod(top_dbar, saved.bin_size) = 0
                and is_inversion = (fall is not null and fall > saved.threshold))
            from (
              select *, lag(potential_density_kg_m3) over (order by top_dbar)
                - potential_density_kg_m3 as fall
              from bin where cast_id = new.id) level
          ) is not true then
            raise sqlstate '23R01' using constraint = tg_name;
          end if;
          return null;
        end $$;
        create constraint trigger profile_is_in_step after insert on unchecked_cast
          initially deferred for each row execute function check_profile()
        """,
    ).ignorable(),
    db.step(
      "watch_cast",
      """
        create function list_cast() returns trigger language plpgsql as $$ begin
          insert into unchecked_cast values (new.id) on conflict do nothing;
          return null;
        end $$;
        create trigger cast_written
          after insert or update of settings, spikes, out_of_range, bins, inversions on ctd_cast
          for each row execute function list_cast();

        create function refuse_edit() returns trigger language plpgsql as $$ begin
          raise sqlstate '23R01' using constraint = tg_name;
        end $$;
        create trigger raw_cast_is_final
          before update of id, lab_id, cruise, station, number, vessel, uploaded_at, raw_csv, scans
          on ctd_cast for each row execute function refuse_edit()
        """,
    ).ignorable(),
    db.step(
      "watch_bin",
      """
        create function list_casts_of_bins() returns trigger language plpgsql as $$ begin
          insert into unchecked_cast select distinct cast_id from changed on conflict do nothing;
          return null;
        end $$;
        create trigger bins_added after insert on bin referencing new table as changed
          for each statement execute function list_casts_of_bins();
        create trigger bins_removed after delete on bin referencing old table as changed
          for each statement execute function list_casts_of_bins();
        create trigger bin_is_final before update on bin for each row execute function refuse_edit()
        """,
    ).ignorable(),

    // Older builds kept a manager's invitations after a new password, and didn't record when that
    // was set. But it did end their sessions, so an older session shows that it's unchanged.
    db.step(
      "cancel_invitations_of_old_passwords",
      """
        delete from invitation where not exists (
          select from st_session
          where who = invitation.invited_by
            and born <= invitation.expires_at - interval '168 hours')
        """,
    ).ignorable(),

    // This isn't ignorable, since an older build would call the scans that are left out good.
    db.step(
      "add_cast_downcast_counts",
      """
        alter table ctd_cast
          add column in_air bigint not null default 0,
          add column soak bigint not null default 0,
          add column loops bigint not null default 0,
          add column upcast bigint not null default 0;
        create or replace trigger cast_written
          after insert or update of
            settings, spikes, out_of_range, in_air, soak, loops, upcast, bins, inversions
          on ctd_cast for each row execute function list_cast();
        create or replace function check_profile() returns trigger language plpgsql as $$
        declare
          saved record;
        begin
          delete from unchecked_cast where id = new.id;
          select bins, inversions,
            scans - spikes - out_of_range - in_air - soak - loops - upcast as good,
            least(spikes, out_of_range, in_air, soak, loops, upcast) as least_count,
            in_air + soak + loops + upcast as not_downcast,
            (settings -> 'downcast' ->> 'enabled')::boolean is true as picks_downcast,
            (settings ->> 'min_scans')::bigint as min_scans,
            (settings ->> 'bin_size')::numeric as bin_size,
            (settings ->> 'inversion_threshold')::numeric as threshold
          into saved from ctd_cast where id = new.id;
          if found and (
            select count(*) = saved.bins
              and count(*) filter (where is_inversion) = saved.inversions
              and saved.least_count >= 0
              and (saved.picks_downcast or saved.not_downcast = 0)
              and coalesce(sum(good_scans), 0) <= saved.good
              and count(*) = count(*) filter (where
                good_scans >= saved.min_scans
                and 0 <= top_dbar and top_dbar <= pressure_dbar and pressure_dbar < bottom_dbar
                and bottom_dbar - top_dbar = saved.bin_size
                and mod(top_dbar, saved.bin_size) = 0
                and is_inversion = (fall is not null and fall > saved.threshold))
            from (
              select *, lag(potential_density_kg_m3) over (order by top_dbar)
                - potential_density_kg_m3 as fall
              from bin where cast_id = new.id) level
          ) is not true then
            raise sqlstate '23R01' using constraint = tg_name;
          end if;
          return null;
        end $$
        """,
    ),
    db.step(
      "add_cast_trim",
      """
        alter table ctd_cast
          add column first_scan bigint,
          add column last_scan bigint,
          add constraint trim_fits check (
            coalesce(first_scan, 1) between 1 and coalesce(last_scan, scans) and last_scan <= scans)
        """,
    ),
    db.step(
      "allow_cast_corrections",
      """
        create or replace trigger raw_cast_is_final
          before update of id, lab_id, cruise, vessel, uploaded_at, raw_csv, scans
          on ctd_cast for each row execute function refuse_edit()
        """,
    ).ignorable(),

    // This isn't ignorable, since an older build would store a corrected cast again on a retry.
    db.step(
      "create_former_place",
      """
        create table former_place (
          cast_id uuid not null references ctd_cast on delete cascade,
          station text not null,
          number bigint not null,
          primary key (cast_id, station, number));
        create index former_place_by_place on former_place (station, number)
        """,
    ),

    // This isn't ignorable, since an older build would show scans that don't agree with a profile.
    db.step(
      "add_cast_bad_flags",
      "alter table ctd_cast add column bad_flags text not null default 'exact'",
    ),
  ]
}
