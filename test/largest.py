#!/usr/bin/env python3
"""Runs the largest casts through the built server, and compares a profile with a plain version.

Each check sets up a lab of its own, so none depends on what another has left.
"""
import itertools
import math
import random
import statistics
import time
from collections import defaultdict
from decimal import Decimal
from fractions import Fraction

from client import call, serving, set_up_lab, sql

MAX_SCANS = 200_000
MAX_BINS = 100_000
MAX_SHEET_BINS = 200_000
MAX_BODY = 20 << 20
COLUMNS = ["pressure_dbar", "temperature_c", "conductivity_s_m"]
MILLION = 1_000_000

# The most work that settings can ask for: the most bins, and the widest window.
HEAVIEST = {
    "bin_size": 0.1,
    "min_scans": 1,
    "despike": {"neighbours": 50, "max_temperature_jump": 10, "max_conductivity_jump": 10},
}


def upload(key, number, body, expect):
    return call("PUT", f"/cruises/jan/stations/A1/casts/{number}", key, body, expect)


def add_cast(key, number, body):
    """Returns the new cast's path."""
    return "/casts/" + upload(key, number, body, 201)["id"]


def change_settings(manager, settings):
    call("PATCH", "/cruises/jan/settings", manager, settings)


def reprocess(manager):
    call("POST", "/cruises/jan/reprocess", manager, expect=202)
    deadline = time.monotonic() + 120
    while any(cast["is_queued"] for cast in call("GET", "/cruises/jan/casts", manager)["items"]):
        assert time.monotonic() < deadline, "reprocessing didn't finish"
        time.sleep(0.2)


def make_cast():
    """Returns scans in millionths, down to 10,000 dbar, with noise and spikes."""
    rng = random.Random(1)
    scans = []
    for i in range(MAX_SCANS):
        scan = [i * 50_000, 20 * MILLION - i * 90, 4 * MILLION - i * 3]
        scan = [value + rng.randrange(20_000) for value in scan]
        if rng.random() < 0.01:
            scan[rng.randrange(1, 3)] += rng.choice([-1, 1]) * MILLION
        scans.append(scan)
    return scans


def as_csv(scans, padding=0):
    rows = [",".join(f"{value / MILLION:.6f}" for value in scan) for scan in scans]
    return ",".join(COLUMNS) + ",note\n" + "".join(f"{row},{'x' * padding}\n" for row in rows)


def despiked(scans):
    """Returns the positions of the scans that aren't spikes under the default settings."""
    limits = [5 * MILLION, 500_000, 50_000]
    kept = []
    for i, scan in enumerate(scans):
        start = min(max(i - 2, 0), len(scans) - 5)
        medians = [statistics.median(channel) for channel in zip(*scans[start:start + 5])]
        if all(abs(value - median) <= limit for value, median, limit in zip(scan, medians, limits)):
            kept.append(i)
    return kept


def plain_profile(good_scans):
    """Returns each bin's top, count and means under the default settings."""
    bins = defaultdict(list)
    for scan in good_scans:
        bins[scan[0] // MILLION].append(scan)
    return [
        (top, len(good), [round(Fraction(sum(channel), len(good))) for channel in zip(*good)])
        for top, good in sorted(bins.items())
        if len(good) >= 3
    ]


def check_profile(rows, scans, good=None):
    got = [
        (
            Decimal(row["top_dbar"]),
            int(row["good_scans"]),
            [Decimal(row[name]) * MILLION for name in COLUMNS],
        )
        for row in rows
    ]
    assert got == plain_profile(scans[i] for i in (despiked(scans) if good is None else good))
    densities = [Decimal(row["potential_density_kg_m3"]) for row in rows]
    falls = [above - below > Decimal("0.03") for above, below in zip(densities, densities[1:])]
    assert [row["is_inversion"] == "1" for row in rows] == [False] + falls and any(falls)


def check_largest_upload(scans, largest):
    """Uploads the most scans in the most bytes, sends that again, and then goes past the limits."""
    manager, key = set_up_lab("ann")
    cast = add_cast(key, 1, largest)
    upload(key, 1, largest, 200)
    assert upload(key, 2, as_csv(scans + scans[:1]), 413)["code"] == "too_many_scans"
    upload(key, 2, "," * MAX_BODY, 400)
    check_profile(call("GET", f"{cast}/profile.csv", manager), scans)


def check_unrounded_cast(scans):
    """Uploads floats as a script prints them, with gaps, and compares with Python's rounding."""
    manager, key = set_up_lab("cy")
    rng = random.Random(2)
    missing = ["", "nan", "NA", "-9.990e-29", format(-9.99e-29, ".18e"), "-9.99000024e-29"]

    def cell(value):
        if rng.random() < 0.01:
            return rng.choice(missing)
        return format((value + rng.choice([0.5, rng.random()])) / MILLION, rng.choice(["", ".20e"]))

    rows = [[cell(value) for value in scan] for scan in scans]
    body = "\n".join(",".join(row) for row in [COLUMNS] + rows)
    cast = add_cast(key, 1, body)

    rounded = [
        [None if text in missing else round(Decimal(text) * MILLION) for text in row]
        for row in rows
    ]
    shown = [
        [Decimal(row[name]) * MILLION if row[name] else None for name in COLUMNS]
        for row in call("GET", f"{cast}/scans.csv", manager)
    ]
    assert shown == rounded
    whole = [scan for scan in rounded if None not in scan]
    check_profile(call("GET", f"{cast}/profile.csv", manager), whole)

    # One reading may be nearly all of an upload.
    longest = ",".join(COLUMNS) + "\n1,10,3." + "3" * (MAX_BODY - 100)
    add_cast(key, 2, longest)


def check_refusals(scans):
    """Sends the largest uploads whose faults are found last."""
    _, key = set_up_lab("flo")
    lines = as_csv(scans, padding=60).splitlines()
    quoted = "\n".join('"' + line.replace(",", '","') + '"' for line in lines)
    refusal = upload(key, 1, quoted[:-1] + '\n"', 400)
    assert refusal["code"] == "line_break" and f"line {MAX_SCANS + 1}," in refusal["error"]
    assert upload(key, 1, '""\n' * (MAX_BODY // 3), 400)["code"] == "missing_column"
    assert upload(key, 1, '"' + "\n" * (MAX_BODY - 2) + '"', 400)["code"] == "line_break"
    in_ms_per_cm = as_csv([scan[:2] + [scan[2] * 10] for scan in scans])
    assert upload(key, 1, in_ms_per_cm, 400)["code"] == "wrong_units"
    assert upload(key, 1, quoted, 201)["counts"]["scans"] == MAX_SCANS


def make_whole_cast():
    """Returns the deck, a soak to 10 dbar, a descent in a swell and the way back."""
    legs = [(2_000, 0, 0), (1_000, 0, 10), (3_000, 10, 10), (1_000, 10, 1), (100_000, 1, 4_000)]
    legs.append((MAX_SCANS - sum(leg[0] for leg in legs), 4_000, 0))
    depths = [begin + (end - begin) * i / count for count, begin, end in legs for i in range(count)]
    scans = make_cast()
    for i, (scan, depth) in enumerate(zip(scans, depths)):
        scan[0] = round((depth + 0.6 + 0.5 * math.sin(i / 8)) * 100) * 10_000
        if i < legs[0][0]:
            scan[2] = 0
    return scans


def plain_verdicts(scans, kept, first_scan=None, last_scan=None):
    """Follows README.md's steps, with the default settings."""
    verdicts = ["spike"] * len(scans)
    left = kept

    def give(verdict, fits):
        nonlocal left
        for i in filter(fits, left):
            verdicts[i] = verdict
        left = [i for i in left if not fits(i)]

    give("in_air", lambda i: scans[i][2] < 2_000)
    give("soak", lambda i: first_scan and i + 1 < first_scan)
    give("upcast", lambda i: last_scan and i + 1 > last_scan)
    bottom = max(left, key=lambda i: (scans[i][0], i))
    give("upcast", lambda i: i > bottom)
    soaked = next((i for i in left if scans[i][0] >= 5 * MILLION), left[0])
    start = min((i for i in left if i >= soaked), key=lambda i: (scans[i][0], -i))
    give("soak", lambda i: not first_scan and i < start)
    deepest = dict(zip(left, itertools.accumulate((scans[i][0] for i in left), max)))
    give("loop", lambda i: scans[i][0] < deepest[i])
    give("good", lambda i: True)
    return verdicts


def check_downcast():
    """Picks the downcast of the longest cast, and trims it."""
    manager, key = set_up_lab("di")
    change_settings(manager, {"downcast": {"enabled": True}})
    scans = make_whole_cast()
    kept = despiked(scans)
    cast = add_cast(key, 1, as_csv(scans))

    for trim in [{}, {"first_scan": 20_000, "last_scan": 90_000}]:
        if trim:
            call("PUT", f"{cast}/trim", manager, trim)
        verdicts = plain_verdicts(scans, kept, **trim)
        assert set(verdicts) == {"spike", "in_air", "soak", "loop", "upcast", "good"}
        assert [row["verdict"] for row in call("GET", f"{cast}/scans.csv", manager)] == verdicts
        good = [i for i, verdict in enumerate(verdicts) if verdict == "good"]
        check_profile(call("GET", f"{cast}/profile.csv", manager), scans, good)


def check_most_bins(largest):
    """Reprocesses the largest cast into the most bins, and reads it in every way."""
    manager, key = set_up_lab("gus")
    cast = add_cast(key, 1, largest)
    change_settings(manager, HEAVIEST)
    reprocess(manager)
    assert len(call("GET", cast, manager)["profile"]) == MAX_BINS
    assert len(call("GET", f"{cast}/profile.csv", manager)) == MAX_BINS
    assert len(call("GET", f"{cast}/scans.csv", manager)) == MAX_SCANS


def check_sheet_limit(scans, largest):
    """Fills a cruise's sheet, and then adds one bin more."""
    sheet, one_bin = "/cruises/jan/profiles.csv", as_csv(scans[:1])
    manager, key = set_up_lab("hal")
    change_settings(manager, HEAVIEST)
    for number in [1, 2]:
        add_cast(key, number, largest)
    assert len(call("GET", sheet, manager)) == MAX_SHEET_BINS
    last = upload(key, 3, one_bin, 201)["id"]
    call("GET", sheet, manager, expect=422)

    # A queued cast is reported ahead of the size. This one has no job, so it stays queued.
    sql(f"update ctd_cast set is_queued = true where id = '{last}'")
    call("GET", sheet, manager, expect=409)

    # One lab's bins don't count toward another's limit, even where their settings are the same.
    other, other_key = set_up_lab("bo")
    change_settings(other, HEAVIEST)
    add_cast(other_key, 1, one_bin)
    assert len(call("GET", sheet, other)) == 1


def check_largest_trim_and_correction(largest):
    """Trims the largest cast with the most bins, corrects it, and sends it again."""
    manager, key = set_up_lab("ida")
    change_settings(manager, {**HEAVIEST, "downcast": {"enabled": True}})
    cast = add_cast(key, 1, largest)
    trimmed = call("PUT", f"{cast}/trim", manager, {"first_scan": 1, "last_scan": MAX_SCANS})
    assert len(trimmed["profile"]) == MAX_BINS

    corrected = call("PATCH", cast, manager, {"station": "B2", "number": 7})
    assert corrected == {**trimmed, "cast": {**trimmed["cast"], "station": "B2", "number": 7}}
    assert upload(key, 1, largest, 200) == corrected["cast"]


def run():
    scans = make_cast()
    largest = as_csv(scans, padding=(MAX_BODY - len(as_csv(scans))) // MAX_SCANS)
    check_largest_upload(scans, largest)
    check_unrounded_cast(scans)
    check_refusals(scans)
    check_downcast()
    check_most_bins(largest)
    check_sheet_limit(scans, largest)
    check_largest_trim_and_correction(largest)


with serving():
    run()
