#!/usr/bin/env python3
"""Counts the rows that Postgres reads for a new lab that has brought its archive of casts.

Until Postgres next takes its statistics, it plans as if that lab had one cast.
"""
import time

from client import call, serving, set_up_lab, sql

CASTS = 1_000
BINS_PER_CAST = 2
DEEP_BINS = 1_000


def rows_read_so_far():
    # A connection reports what it has read as it closes, which can take half a second to show.
    deadline = time.monotonic() + 60
    while sql("""select count(*) from pg_stat_activity
            where datname = current_database() and backend_type = 'client backend'""") != "1":
        assert time.monotonic() < deadline, "the server's connections didn't close"
        time.sleep(0.1)
    time.sleep(0.6)
    tables = "('ctd_cast', 'bin', 'former_place')"
    return int(sql(f"""select
        (select sum(seq_tup_read) from pg_stat_user_tables where relname in {tables})
        + (select sum(idx_tup_read) from pg_stat_user_indexes where relname in {tables})
        """))


def rows_read_by(work):
    before = rows_read_so_far()
    with serving():
        work()
    return rows_read_so_far() - before


def upload(key, number, bins, station="A1", expect=201):
    scans = "".join(f"{top}.5,10,3.5\n" * 3 for top in range(bins))
    body = "pressure_dbar,temperature_c,conductivity_s_m\n" + scans
    return call("PUT", f"/cruises/jan/stations/{station}/casts/{number}", key, body, expect)["id"]


def set_up_labs():
    """Returns the new lab's manager and ship. The statistics know only an older lab."""
    for table in ["ctd_cast", "bin", "former_place"]:
        sql(f"alter table {table} set (autovacuum_enabled = false)")
    _, old_key = set_up_lab("old")
    for number in range(300):
        upload(old_key, number, bins=200)
    sql("analyze ctd_cast, bin, former_place, st_seat")

    ann, key = set_up_lab("ann")
    for number in range(CASTS):
        misfiled = upload(key, number, BINS_PER_CAST, station="A0")
        call("PATCH", f"/casts/{misfiled}", ann, {"station": "A1"})
    return ann, key


with serving():
    ann, key = set_up_labs()
    cast = "/casts/" + upload(key, CASTS, DEEP_BINS)


def get(path):
    return f"GET {path}", lambda: call("GET", path, ann)


requests = [
    get("/cruises/jan/casts"),
    get("/cruises/jan/casts?station=A1"),
    get("/cruises/jan/profiles.csv"),
    get("/cruises/jan/profiles.csv?station=A1"),
    get(cast),
    get(f"{cast}/profile.csv"),
    get(f"{cast}/scans.csv"),
    ("a trim", lambda: call("PUT", f"{cast}/trim", ann, {"first_scan": 2})),
    ("an upload", lambda: upload(key, CASTS + 1, DEEP_BINS)),
    ("a correction", lambda: call("PATCH", cast, ann, {"station": "B2"})),
    ("a retry after it", lambda: upload(key, CASTS, DEEP_BINS, expect=200)),
    (f"DELETE {cast}", lambda: call("DELETE", cast, ann, expect=204)),
]

# A request may read each of the lab's rows a few times, but not once for each cast or bin.
lab_rows = CASTS * (1 + BINS_PER_CAST) + 1 + DEEP_BINS
read = {name: rows_read_by(send) for name, send in requests}
wrong = {name: rows for name, rows in read.items() if not 0 < rows <= 10 * lab_rows}
assert not wrong, f"the lab has {lab_rows} rows, and these read {wrong}"
