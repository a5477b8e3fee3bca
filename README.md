# CTD Cast Processor

This is an HTTP service that cleans a lab's conductivity, temperature and depth (CTD) casts the same
way every time, and keeps them in Postgres. Ships upload raw scans. The service removes the spikes,
averages the good scans in fixed pressure bins, works out salinity and potential density, and flags
density inversions. It can also leave out all but the downcast. Scientists review, correct and trim
the casts, change a cruise's settings, reprocess, and download CSV.

- To try it, see [A first cast](#a-first-cast).
- To write a ship's script, see [Uploading a cast](#uploading-a-cast) and its [refusals](#refusals).
- To work with the casts, see [Downloading](#downloading), [Correcting a cast](#correcting-a-cast),
  [A cruise's settings](#a-cruises-settings), [The downcast](#the-downcast) and [Routes](#routes).
- To look after a server, see [Running a server](#running-a-server) and [Upgrading](#upgrading).
- To judge how far to trust it, see
  [What's proved, and what's tested](#whats-proved-and-whats-tested).

## A first cast
You need Stet, Postgres 14 or later, curl 7.82 or later, OpenSSL and Python 3. Run the examples in
one shell and in order, from the project's folder, since the later ones use the same variables.

Build the server, and start it on a database that's just for trying it out:

```sh
stet build
export SETUP_CODE=$(openssl rand -hex 16)
kit/bin/with-database tmp/main &
```

Once it has printed `ready`, set up a lab, a cruise, a vessel and that vessel's key:

```sh
api=127.0.0.1:8080
field() { python3 -c "import json, sys; print(json.load(sys.stdin)['$1'])"; }
token=$(curl -s $api/labs --json '{"setup_code": "'"$SETUP_CODE"'", "lab": "Coastal",
  "name": "ann", "password": "a long password"}' | field token)
ann="Authorization: Bearer $token"
curl -s $api/cruises -H "$ann" --json '{"code": "jan27"}' -w '\n'
curl -s $api/vessels -H "$ann" --json '{"code": "tern"}' -w '\n'
key=$(curl -s $api/vessels/tern/keys -H "$ann" \
  --json '{"label": "deck unit", "password": "a long password"}' | field key)
ship="Authorization: Bearer $key"
```

Upload a cast as the ship, and download its profile as the scientist:

```sh
printf '%s\n' pressure_dbar,temperature_c,conductivity_s_m \
  0.2,10.1,3.5 0.4,18,3.5 0.5,10,3.5 0.8,9.9,3.5 1.2,10,3.49 1.5,10,3.49 1.8,10,3.49 > cast.csv
id=$(curl -s -T cast.csv $api/cruises/jan27/stations/A1/casts/1 -H "$ship" | field id)
curl -s $api/casts/$id/profile.csv -H "$ann"
```

That prints this profile:

```csv
cruise,station,number,vessel,top_dbar,bottom_dbar,good_scans,pressure_dbar,temperature_c,conductivity_s_m,salinity,potential_density_kg_m3,is_inversion
jan27,A1,1,tern,0.000000,1.000000,3,0.500000,10.000000,3.500000,31.8558,1024.4978,0
jan27,A1,1,tern,1.000000,2.000000,3,1.500000,10.000000,3.490000,31.7544,1024.4187,1
```

The scan at 18 °C is a spike, so the first bin averages only the other three. The second bin's water
is lighter than the first's, so its `is_inversion` is 1 and not 0.

When you've finished with the examples, `kill %1` stops the server. To start afresh, delete the
folder `data`.

## Uploading a cast
A ship sends each cast to `PUT /cruises/:cruise/stations/:station/casts/:number`, with its key. A
scientist has to add the cruise first, and any of the lab's vessels may then upload to it. A new
cast gets 201, and is processed at once with the cruise's settings.

A cast is known by its cruise, vessel, station and number. The number is a whole number from 0, and
the other three are codes. A code has 1 to 64 letters, digits, `.`, `_` or `-`, and begins with a
letter or a digit. Its case matters.

### The format
An upload is CSV in UTF-8. It has one each of the columns `pressure_dbar`, `temperature_c` (ITS-90)
and `conductivity_s_m` (S/m, not mS/cm), with its scans in the order that they were measured. Other
columns are ignored. A cell may be quoted, but it has to stay on one line. A cast has at most
200,000 scans, 1,000 columns and 20 MiB.

A reading is missing if, apart from spaces around it, it's empty, `nan` or `NA` in any case, or
Sea-Bird's bad flag, which is any number from -9.991e-29 to -9.989e-29, ends included. `scans.csv`
shows an empty cell for it. Any other number is rounded to the nearest millionth, with a tie going
to the even digit, and that's the reading for every rule.

A scan is *in range* if it has all three readings, and they're within 0 to 10,000 dbar, -2.5 to
40 °C and 0 to 9 S/m. Any other scan is set aside, and counted as out of range.

### Refusals
A refused upload stores nothing. Its reply says why in `error`, and most have a `code` too.

| Status and code | What's wrong |
|-|-|
| 404 | The lab has no such cruise, or the station or the number isn't valid. |
| 409 `taken` | This vessel has a cast with different bytes at that station and number. A scientist can correct that one, or a manager can delete it. |
| 400 `partial_upload` | It has a `Content-Range` other than `bytes 0-M/N`, where N is the body's length and M is N - 1. A cast has to come whole, in one request. |
| 400 `line_break` | A cell runs over more than one line, even in the header. The reply names the line where that cell begins, so look there for a stray quote. |
| 400 `missing_column` or `repeated_column` | One of the three columns isn't there, or is there more than once. |
| 400 `bad_reading` | A reading is text that doesn't mean missing, such as `-nan` or `N/A`, or a number that's beyond ±1,000,000 once it's rounded. The reply names its line. |
| 400 `no_scans` | No scan has all three readings. |
| 400 `wrong_units` | More than half of the scans that have all three readings have a conductivity over 9 and at most 90, as seawater has in mS/cm. |
| 413 `too_many_scans` | It has over 200,000 scans. |
| Any other 400 or 413 | It isn't valid CSV in UTF-8, a row has more or fewer cells than the header, or it has too many columns or bytes. |

Three mistakes can't be caught:
- A part with no `Content-Range` can't be told from a short cast, so send a file only once it's
  finished.
- A bad flag that's printed with too few places, as `-0.000000`, can't be told from 0, and is read
  as 0.
- Brackish or fresh water in mS/cm can pass, since it reads 9 or less. Its salinity and density are
  then wrong.

### Retries
Sending the same bytes again is safe. It gets 200 with the stored cast, even if that would be
refused as a new upload today, and whatever its `Content-Range`.

A ship should retry after 503. On a starved machine a large upload can get that, since the database
ends a transaction that has been idle for 3 s.

## Downloading
A scientist can download one cast's profile, a sheet of all the profiles of a cruise or a station,
or a cast's scans with the verdict on each:

```sh
curl -s $api/cruises/jan27/profiles.csv -H "$ann"
curl -s "$api/cruises/jan27/profiles.csv?station=A1" -H "$ann"
curl -s $api/casts/$id/scans.csv -H "$ann"
```

A cruise's sheet is named as in `jan27_profiles.csv`, and a station's as in `jan27_A1_profiles.csv`.

A download gets 409 `reprocessing` while any cast that it would cover is queued, so a script should
try again shortly. A sheet gets 409 `mixed_settings` if its casts were processed with different
settings, which reprocessing mends, and 422 `too_many_bins` if they have over 200,000 bins in all.
With `station`, only that station's casts count.

## Correcting a cast
If a ship filed a cast under the wrong station or number, any of the lab's scientists can move it,
any number of times:

```sh
curl -s -X PATCH $api/casts/$id -H "$ann" --json '{"station": "B2"}'
```

A field that's left out stays as it is. A station is a code, and a number is a whole number from 0.
Anything else gets 400, as does null or any other field, so the cruise and the vessel can't be
changed. If another cast of that cruise and vessel has the station and number, it gets 409 `taken`.

The cast keeps its id, time of upload, scans, settings, trim, counts and profile, and a queued one
stays queued. Lists, sheets and the names of files follow at once.

To swap two casts, go by way of a number that's spare. This uploads two, and swaps them:

```sh
x=$(curl -s -T cast.csv $api/cruises/jan27/stations/C3/casts/1 -H "$ship" | field id)
y=$(curl -s -T cast.csv $api/cruises/jan27/stations/C3/casts/2 -H "$ship" | field id)
curl -s -X PATCH $api/casts/$x -H "$ann" --json '{"number": 99}'
curl -s -X PATCH $api/casts/$y -H "$ann" --json '{"number": 1}'
curl -s -X PATCH $api/casts/$x -H "$ann" --json '{"number": 2}'
```

A cast's former station and number are free for another cast. If the ship sends the same bytes there
again, that's still a retry: it gets 200 with the corrected cast, and nothing is stored. Once
another cast is there, those bytes get 409 `taken`.

## A cruise's settings
New settings apply to later uploads at once, and to stored casts when the cruise is reprocessed. For
example, this gives the cruise wider bins:

```sh
curl -s -X PATCH $api/cruises/jan27/settings -H "$ann" \
  --json '{"bin_size": 2, "inversion_threshold": 0.06}'
curl -s -X POST $api/cruises/jan27/reprocess -H "$ann"
```

| Setting | Default | Range | Meaning |
|-|-|-|-|
| `despike.neighbours` | 2 | 1 to 50 | A scan is compared with the median of itself and this many on each side |
| `despike.max_pressure_jump` | 5 dbar | Over 0, to 10,000 | A scan that's further than this from the median is a spike |
| `despike.max_temperature_jump` | 0.5 °C | The same | The same |
| `despike.max_conductivity_jump` | 0.05 S/m | The same | The same |
| `downcast.enabled` | false | | Whether only the downcast is averaged |
| `downcast.soak_depth` | 5 dbar | 0 to 10,000 | A pressure that the soak goes past |
| `downcast.min_conductivity` | 0.002 S/m | 0 to 9 | A scan with less is in air |
| `bin_size` | 1 dbar | 0.1 to 1,000 | Bins start at 0, and each includes its top but not its bottom |
| `min_scans` | 3 | 1 to 200,000 | A bin with fewer good scans isn't emitted |
| `inversion_threshold` | 0.03 kg/m³ | 0 to 100 | A greater fall in density is flagged, on the deeper bin |

**Change `inversion_threshold` along with `bin_size`.** The threshold applies to each pair of bins,
and not to each dbar, so finer bins can otherwise hide every inversion. For example, water that
warms by 0.1 °C a dbar down to 10 dbar has 9 inversions by default. In bins of 0.2 dbar it has none,
until the threshold is lowered to 0.006 as well.

## The downcast
A ship logs the deck, a soak, the descent and the way back. By default they're all averaged. To keep
just the descent:

```sh
curl -s -X PATCH $api/cruises/jan27/settings -H "$ann" --json '{"downcast": {"enabled": true}}'
curl -s -X POST $api/cruises/jan27/reprocess -H "$ann"
```

Spikes and scans out of range are found first, over the whole cast. The other scans go through these
steps, and one that gets a verdict takes no further part. Before and after go by the upload's order.

1. A scan with conductivity under `min_conductivity` is `in_air`.
2. A scan before the trim's `first_scan` is `soak`, and one after its `last_scan` is `upcast`.
3. The bottom is the deepest scan, or the last of them in a tie. Scans after it are `upcast`.
4. Find the first scan at `soak_depth` or deeper, or the first of all if none is. From that one to
   the bottom, the shallowest is the start, or the last of them in a tie. But with a `first_scan`,
   the start is the first scan that's left. Scans before the start are `soak`.
5. A scan is a `loop` if an earlier one, from the start on, is deeper. An equal pressure is kept.
6. The rest are `good`. Only these are averaged, or count toward `min_scans`.

A cast's counts have `in_air`, `soak`, `loops` and `upcast`, which are 0 while `enabled` is false.

### Trimming a cast
Where the steps guess wrong, any of the lab's scientists can say where the downcast lies:

```sh
curl -s -X PUT $api/casts/$id/trim -H "$ann" --json '{"first_scan": 1, "last_scan": 6}'
```

Scans are numbered from 1, counting all that `scans.csv` lists, so scan 1 is on its line 2. A trim
replaces the last one. An end that's null or left out is unset, so `{}` clears it. A number that
isn't one of the cast's scans, or a first after the last, gets 400.

The profile is remade at once with the cast's own settings, even if the cruise's have changed. A
trim survives reprocessing and a ship's retry, and never causes `mixed_settings`. While the cast's
`enabled` is false, it's kept but does nothing. A queued cast can be trimmed too, and stays queued.

### Limits, and how to mend each
Nothing flags these. Look for a profile that begins too deep, ends too soon or has a gap, and then
at `scans.csv`. A change of settings reaches a stored cast once the cruise is reprocessed.

| What goes wrong | How to mend it |
|-|-|
| A cast with no soak loses what's above `soak_depth`. So does one whose soak doesn't get that deep | Set `first_scan` to where the descent begins, which is 1 if there's no soak. For a whole cruise, lower `soak_depth`, to 0 if there are no soaks |
| A soak that goes deeper than the descent is taken for the bottom | Set `first_scan` to where the descent begins |
| A pressure that's wrongly shallow, and survives despiking, is taken for the start. All before it is `soak` | Set `first_scan` to where the descent begins. The wrong scan is then a `loop` |
| One that's wrongly deep is taken for the bottom, so all after it is `upcast`. Or it makes loops of the scans after it, until the cast gets that deep | If it's before or after the descent, trim it off. A trim can't take a scan out of the middle, so there make it a spike: lower `despike.max_pressure_jump`, or for a burst raise `despike.neighbours`. Failing that, a manager deletes the cast, and the ship sends it with that cell empty |
| Very fresh water is taken for air, or a wet cell on deck for water | Lower or raise `min_conductivity` |
| In a swell, loops leave a bin with too few good scans | Lower `min_scans`, or raise `bin_size` |

## Routes
A session's token or a ship's key is sent as a bearer token. A manager is also a scientist.

| Who | Route | What it does |
|-|-|-|
| Anyone | `POST /labs` `{setup_code, lab, name, password}` | Sets up a lab and its first manager |
| | `POST /join` `{code, name, password}` | Accepts an invitation |
| | `POST /login` `{name, password}` | Returns a `token`, as those two do |
| | `GET /healthz` | Says that the server is up |
| Ship | `PUT /cruises/:cruise/stations/:station/casts/:number` | Uploads a cast as CSV |
| Scientist | `GET /me`, `POST /logout`, `POST /password` `{password, new_password}` | Their own account |
| | `GET /scientists`, `GET /vessels`, `GET /cruises` | Lists the lab's |
| | `POST /cruises` `{code}` | Adds a cruise |
| | `GET` or `PATCH /cruises/:cruise/settings` | Shows or changes its settings |
| | `POST /cruises/:cruise/reprocess` | Queues its casts. Each `is_queued` until it's done |
| | `GET /cruises/:cruise/casts?station=` | Lists casts, with counts of spikes and inversions |
| | `GET /casts/:id` | Shows a cast and its profile |
| | `PATCH /casts/:id` `{station, number}` | Corrects its station or number, and then shows it |
| | `PUT /casts/:id/trim` `{first_scan, last_scan}` | Says where its downcast lies, and then shows it |
| | `GET /casts/:id/profile.csv` | Downloads that profile |
| | `GET /cruises/:cruise/profiles.csv?station=` | Downloads many profiles in one sheet |
| | `GET /casts/:id/scans.csv` | Downloads each scan, as `good`, `spike`, `out_of_range`, `in_air`, `soak`, `loop` or `upcast` |
| Manager | `POST /invitations` `{role, password}` | Returns a `code` for a new `scientist` or `manager` |
| | `DELETE /scientists/:id` | Removes someone |
| | `POST /vessels` `{code}` | Adds a vessel |
| | `POST /vessels/:vessel/keys` `{label, password}` | Returns a `key`, which is shown once |
| | `GET /vessels/:vessel/keys`, `DELETE /vessels/:vessel/keys/:id` | Lists or revokes keys |
| | `DELETE /casts/:id` | Deletes a wrong upload |

`station` is optional. The lists of scientists, vessels, cruises and casts come a page at a time.
They take a `limit` from 1 to 500, and the previous page's `next` as `after`.

Changing a password ends that person's sessions and cancels their unused invitations. It leaves the
ships' keys, and the people who have already joined.

## Running a server
`stet build` writes the server to tmp/main. To run it for real, start that program with these two
variables set:
- `DATABASE_URL` names a database on Postgres 14 or later, as in `postgres://ctd@localhost/ctd`. The
  server makes its own tables and triggers there.
- `SETUP_CODE` is a secret of at least 16 bytes. Whoever has it can set up a lab.

The server listens on `HOST` and `PORT`, which are 127.0.0.1 and 8080 by default. To serve other
machines, put it behind TLS and list its names in `HOSTS`. Several copies of one build can share a
database.

## Upgrading
1. **Stop every old copy of the server first.** One that's left running goes on processing casts by
   its old rules.
2. Start the new build, which brings the tables up to date.
3. If the old build only knew Sea-Bird's exact bad flag, -9.99e-29, reprocess each cruise. Until
   then, its stored casts still read the rest of the flag's range as 0.

## What's proved, and what's tested
`stet prove` checks the proofs, and `stet test --scripts` runs the tests. "In range" is defined
under [The format](#the-format).

### Proved
These hold for any scans, settings and trim (src/despike.stet, src/downcast.stet, src/profile.stet):
- A scan in range is a spike exactly when one of its readings is further than the limit from the
  median of itself and its nearest neighbours in range. While `downcast.enabled` is false, every
  other scan in range is good.
- Neither the `downcast` settings nor a trim changes which scans are spikes or out of range.
- With `enabled`, no good scan is shallower than a good one that was measured earlier.
- With `enabled`, the code that picks the downcast follows the six steps above. So it keeps no scan
  that's under `min_conductivity` or outside the trim, and always reaches the bottom of step 3. That
  it's given the cast's own trim, `soak_depth` and `min_conductivity` is only tested.
- A scan with a missing reading is counted as out of range and is never averaged. Every other scan
  is despiked just as it would be without that one.
- A reading that's above all the cast's others by more than the limit, or that far below them all,
  is never averaged. The cast needs at least two other scans in range.
- A steady gradient isn't taken for a spike, however steep. That holds for a scan with all its
  neighbours on both sides and in range, where each reading only rises or only falls across them.
- A bin is emitted exactly when it holds at least the minimum of good scans.
- Its pressure, temperature and conductivity are the means, to the nearest millionth, of just the
  good scans inside its bounds. So no scan that was removed as a spike is in any average.
- Its salinity and density are what the seawater formulas give for those means.
- Bins lie on the fixed grid, from the surface down, and no scan is in two.
- A bin is flagged exactly when its density is lower than that of the emitted bin above it by more
  than the threshold.
- A cast's counts are exact: its scans, those left out for each reason, its bins and its inversions.

A good scan is only one that's in range and agrees with its neighbours, so it can still be wrong.
A burst of over `neighbours` wild scans can be averaged. While `downcast.enabled` is false, so can
scans in air at 0 dbar or more.

The proofs begin once the CSV is read, and stop before the profile is stored. They don't show that
the limits of "in range" or the seawater formulas are right, or that processing finishes.

It's also proved that the routes that make an invitation or a ship's key first check a password, and
stop if it's wrong (src/people.stet, src/vessels.stet). That they check the caller's own password,
as it was sent, is only tested.

### Checked by the database
Whenever a cast or its bins are written, the database rolls back a write that breaks one of these
(src/database.stet):
- Each bin lies on the grid of its cast's settings, has its mean pressure inside its bounds, and has
  at least the minimum of good scans.
- Each flag agrees with the stored densities and the cast's threshold.
- A cast's counts of bins and inversions match its bins, which hold no more scans than were good.
- Its counts of scans in air, in the soak, in loops and in the upcast are 0 unless it has `enabled`.
- Its trim lies within its scans, and the first isn't after the last.
- A raw cast is never altered, and nor is its cruise, vessel or time of upload. A bin is never
  edited in place.
- No two casts of one cruise and vessel have the same station and number.

The database doesn't judge or average the scans again, so it can't tell that the means and the
counts of each verdict are right, or that a profile follows its trim.

### Only tested
These are tested, but not proved:
- Reading an upload, which includes which cells are missing and how a number is rounded, and which
  scans are in range.
- Which uploads are refused, that those store nothing, and that one that's accepted has a scan for
  each line after its header that isn't empty.
- That a stored cast that would be refused or read differently today can still be sent again,
  trimmed, reprocessed and downloaded, and that its `scans.csv` agrees with its counts and profile.
- The seawater formulas, against UNESCO's check values, brackish check values, a shelf cast by
  TEOS-10, and a plain version from fresh water to salt. All of those were written from memory of
  their sources, so compare one real cast with your present tools.
- That what's stored, shown and downloaded is the profile of the raw cast under the settings and
  the trim shown with it, also for someone who reads during reprocessing or a trim. One test runs
  the largest cast through the built server.
- Which trims are refused, and that a trim outlasts reprocessing and retries.
- Which corrections are refused, that one changes only its cast's station and number, and that a
  ship's retry doesn't store a corrected cast again.
- That a cast from before there were `downcast` settings has their defaults, and can share a sheet
  with a new one.
- That a download is refused exactly when it would cover a queued cast, and how its file is named.
- Signing in, and that every route keeps labs and roles apart. One scene is played with and without
  a lab's casts, cruises, settings and vessels, and outsiders have to be sent the same bytes. It
  doesn't compare how long replies take, and a refusal does tell that an account's name is taken.
- That a new password cancels that person's invitations and no others, even one that's being made.
- That uploads, corrections, trims and reprocessing survive retries, crashes and each other.
- That listing, downloading, uploading, correcting, trimming or deleting casts reads a lab's rows
  only a few times over.
- That the requests in this file's examples succeed, and the first cast has the profile shown.

NOTES.md lists the rules that must always hold, and some smaller ones that aren't given here.
