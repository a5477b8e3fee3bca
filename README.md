# CTD Cast Processor

An HTTP service on Postgres that cleans a lab's conductivity, temperature and depth casts the same
way every time. Ships upload raw scans. The service removes the spikes, averages the good scans in
fixed pressure bins, works out salinity and potential density, and flags density inversions.
Scientists review the casts, change a cruise's settings, reprocess, and download CSV.

## Running it
`stet build` writes the server to tmp/main. It needs Postgres 14 or later, and makes its own tables
and triggers.

    export DATABASE_URL=postgres://ctd@localhost/ctd
    export SETUP_CODE=$(openssl rand -hex 16)   # Whoever has this can set up a lab.
    tmp/main

It listens on `HOST` and `PORT`, which are 127.0.0.1 and 8080 by default. To serve other machines,
put it behind TLS and list its names in `HOSTS`.

## A first cast
In a shell that has the same `SETUP_CODE`, set up a lab, a cruise, a vessel and its key:

    api=127.0.0.1:8080
    field() { python3 -c "import json, sys; print(json.load(sys.stdin)['$1'])"; }
    token=$(curl -s $api/labs --json '{"setup_code": "'$SETUP_CODE'", "lab": "Coastal",
      "name": "ann", "password": "a long password"}' | field token)
    ann="Authorization: Bearer $token"
    curl -s $api/cruises -H "$ann" --json '{"code": "jan27"}'
    curl -s $api/vessels -H "$ann" --json '{"code": "tern"}'
    key=$(curl -s $api/vessels/tern/keys -H "$ann" \
      --json '{"label": "deck unit", "password": "a long password"}' | field key)

Upload a cast as the ship, and download its profile as the scientist:

    printf '%s\n' pressure_dbar,temperature_c,conductivity_s_m \
      0.2,10.1,3.5 0.4,18,3.5 0.5,10,3.5 0.8,9.9,3.5 1.2,10,3.49 1.5,10,3.49 1.8,10,3.49 > cast.csv
    id=$(curl -s -T cast.csv $api/cruises/jan27/stations/A1/casts/1 \
      -H "Authorization: Bearer $key" | field id)
    curl -s $api/casts/$id/profile.csv -H "$ann"

The scan at 18 °C is left out, and the second bin is flagged. To use wider bins:

    curl -s -X PATCH $api/cruises/jan27/settings -H "$ann" --json '{"bin_size": 2}'
    curl -s -X POST $api/cruises/jan27/reprocess -H "$ann"

## Routes
A session's token or a ship's key is sent as a bearer token. A manager is also a scientist.

| Who | Route | What it does |
|-|-|-|
| Anyone | `POST /labs` `{setup_code, lab, name, password}` | Sets up a lab and its first manager |
| | `POST /join` `{code, name, password}` | Accepts an invitation |
| | `POST /login` `{name, password}` | Returns a `token`, as those two do |
| | `GET /healthz` | Says that the server is up |
| Ship | `PUT /cruises/:cruise/stations/:station/casts/:number` | Uploads a cast as CSV |
| Scientist | `GET /me`, `POST /logout`, `POST /password` `{password, new_password}` | Their own account |
| | `GET /scientists`, `GET /vessels`, `GET /cruises` | Lists the lab's |
| | `POST /cruises` `{code}` | Adds a cruise |
| | `GET` or `PATCH /cruises/:cruise/settings` | Shows or changes its settings |
| | `POST /cruises/:cruise/reprocess` | Queues its casts. Each `is_queued` until it's done |
| | `GET /cruises/:cruise/casts?station=` | Lists casts, with counts of spikes and inversions |
| | `GET /casts/:id` | Shows a cast and its profile |
| | `GET /casts/:id/profile.csv` | Downloads that profile |
| | `GET /cruises/:cruise/profiles.csv?station=` | Downloads many profiles in one sheet |
| | `GET /casts/:id/scans.csv` | Downloads each scan, as `good`, `spike` or `out_of_range` |
| Manager | `POST /invitations` `{role, password}` | Returns a `code` for a new `scientist` or `manager` |
| | `DELETE /scientists/:id` | Removes someone |
| | `POST /vessels` `{code}` | Adds a vessel |
| | `POST /vessels/:vessel/keys` `{label, password}` | Returns a `key`, which is shown once |
| | `GET /vessels/:vessel/keys`, `DELETE /vessels/:vessel/keys/:id` | Lists or revokes keys |
| | `DELETE /casts/:id` | Deletes a wrong upload |

`station` is optional. Lists of scientists, vessels, cruises and casts take `limit`, and the last
page's `next` as `after`.

Changing a password ends that person's sessions and cancels their unused invitations. It leaves the
ships' keys, and the people who have already joined.

A download gets 409 `reprocessing` while any cast that it would cover is queued, so a script should
try again shortly. With `station`, only that station's casts count.

An upload is CSV in UTF-8. It has one each of the columns `pressure_dbar`, `temperature_c` (ITS-90)
and `conductivity_s_m` (S/m, not mS/cm), with its scans in the order that they were measured. Other
columns are ignored. A cast has at most 200,000 scans, 1,000 columns and 20 MiB.

A ship should retry after 503. On a starved machine a large upload can get that, since the database
ends a transaction that has been idle for 3 s. Sending the same bytes again is safe.

A reading is missing if, apart from spaces around it, it's empty, `nan` or `NA` in any case, or
exactly Sea-Bird's bad flag, -9.99e-29. Its scan counts as out of range, and `scans.csv` shows an
empty cell for it. If every scan has a missing reading, the upload gets 400 `no_scans`. Any other
number is rounded to the nearest millionth, with a tie going to the even digit, and that's the
reading for every rule. Other text, or a number that's then beyond ±1,000,000, gets 400
`bad_reading`.

## A cruise's settings
| Setting | Default | Range | Meaning |
|-|-|-|-|
| `despike.neighbours` | 2 | 1 to 50 | A scan is compared with the median of itself and this many on each side |
| `despike.max_pressure_jump` | 5 dbar | Over 0, to 10,000 | A scan that's further than this from the median is a spike |
| `despike.max_temperature_jump` | 0.5 °C | The same | The same |
| `despike.max_conductivity_jump` | 0.05 S/m | The same | The same |
| `bin_size` | 1 dbar | 0.1 to 1,000 | Bins start at 0, and each includes its top but not its bottom |
| `min_scans` | 3 | 1 to 200,000 | A bin with fewer good scans isn't emitted |
| `inversion_threshold` | 0.03 kg/m³ | 0 to 100 | A greater fall in density is flagged, on the deeper bin |

## What's proved, and what's tested
**Proved,** of the profile that's made from any scans with any settings (src/despike.stet,
src/profile.stet):
- A scan in range is a spike exactly when one of its readings is further than the limit from the
  median of itself and its nearest neighbours in range. Every other scan in range is good.
- A scan with a missing reading is counted as out of range and is never averaged. Every other scan
  is judged just as it would be without that one.
- A lone wild reading is never averaged. That's one that's higher than all the cast's others, or
  lower, by more than the limit, where at least two other scans are in range.
- A scan is kept, however steep the gradient, if it has its full number of neighbours on each side,
  all in range, and each reading only rises or only falls across them.
- A bin is emitted exactly when it holds at least the minimum of good scans.
- Its pressure, temperature and conductivity are the means, to the nearest millionth, of just the
  good scans inside its bounds. So no scan that was removed as a spike is in any average.
- Its salinity and density are what the seawater formulas give for those means.
- Bins lie on the fixed grid, from the surface down, and no scan is in two.
- A bin is flagged exactly when its density is lower than that of the emitted bin above it by more
  than the threshold.
- A cast's counts of scans, spikes, scans out of range, bins and inversions are exact.

A good scan is only one that's in range and agrees with its neighbours, so it can still be wrong.
A burst of over `neighbours` wild scans can be averaged, as can scans in air at 0 dbar or more.

The proofs begin once the CSV is read, and stop before the profile is stored. They take the range of
a scan and the seawater formulas as given, and don't show that processing finishes.

**Also proved:** the routes for invitations and for ships' keys only make one after a check of a
password has passed (src/people.stet, src/vessels.stet). That it's the password which the caller
sent, and is their own, is only tested.

**Checked by the database** whenever a cast or its bins are written (src/database.stet). A write
that breaks one of these is rolled back:
- Each bin lies on the grid of its cast's settings, has its mean pressure inside its bounds, and has
  at least the minimum of good scans.
- Each flag agrees with the stored densities and the cast's threshold.
- A cast's counts of bins and inversions match its bins, which hold no more scans than were good.
- A raw cast is never altered, and a bin is never edited in place.

The database doesn't despike or average again, so it can't tell that the means and the counts of
spikes and of scans out of range are right.

**Only tested:**
- Reading an upload, which includes which cells are missing and how a number is rounded, and which
  scans are in range.
- The seawater formulas, against UNESCO's check values, brackish check values, a shelf cast by
  TEOS-10, and a plain version from fresh water to salt. All of those were written from memory of
  their sources, so compare one real cast with your present tools.
- That what's stored, shown and downloaded is the profile of the raw cast under the settings shown
  with it, also for someone who reads during reprocessing. One test runs the largest cast through
  the built server.
- That a download is refused exactly when it would cover a queued cast.
- Signing in, and that every route keeps labs and roles apart. One scene is played with and without
  a lab's casts, cruises, settings and vessels, and outsiders have to be sent the same bytes. It
  doesn't compare how long replies take, and a refusal does tell that an account's name is taken.
- That a new password cancels that person's invitations and no others, even one that's being made.
- That uploads and reprocessing survive retries, crashes and each other.
- That listing, downloading, uploading or deleting casts reads a lab's rows only a few times over.

NOTES.md has the open questions, and the smaller rules.
