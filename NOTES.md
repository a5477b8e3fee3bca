# Notes

## Open questions
None.

## Rules that must always hold
1. A bin is in my profile only if it holds at least my minimum of good scans, and every such bin is.
2. A bin's averages are those of its good scans, and of no others.
3. Every scan in a bin has a pressure inside that bin's bounds, and no scan is in two bins.
4. A scan that was removed as a spike never contributes to any average.
5. An inversion is flagged between two consecutive bins of my profile exactly when the deeper one's
   density is lower than the shallower one's by more than my threshold.
6. Nobody outside my lab sees or changes its casts, and a ship's key can only upload.
7. A raw cast is stored once and never altered, and its profile, counts and verdicts always match
   the settings and the trim that are shown with it.
8. No download holds anything from a cast that's waiting to be reprocessed.
9. A missing reading is never taken for a number, and its scan is never in an average.
10. An invitation works only if its maker gave their password for it (unless it was made before that
    was asked for), and hasn't changed that password since.
11. With `downcast.enabled`, no scan in my profile is shallower than one in it that was measured
    earlier.
12. Neither the `downcast` settings nor a trim changes which scans are spikes or out of range.
13. A correction changes nothing but that one cast's station and number.
14. No two casts of one cruise and vessel ever have the same station and number.
15. A new upload that's accepted has one scan for each line after its header that isn't empty.
16. A refused upload stores nothing, and leaves its station and number free.
17. Every stored cast can be trimmed, reprocessed and downloaded, even if it would be refused today,
    and its `scans.csv` always agrees with its counts and profile.

## Other rules
- A scan is in range from 0 to 10,000 dbar, -2.5 to 40 °C and 0 to 9 S/m. Any other is set
  aside as out of range, and is neither a good scan nor anyone's neighbour.
- `-nan` and `N/A` aren't missing readings, so they get the whole upload refused.
- A cast that was stored when only the exact bad flag was missing keeps that rule until it's
  reprocessed. The upgrade queues nothing, since that would change a cast's settings too, and a trim
  doesn't bring in the new rule, since that would break rule 12.
- A stored cast that's left with no complete scan by the bad flag's range gets an empty profile.
- A row of only commas is a scan with every reading missing, but an empty line isn't a scan.
- A quote that's still open at the end of a line gets `line_break` if more text follows, even if it's
  never closed. A line ends in LF or CR LF, so a lone CR in a quoted cell is no line break.
- A cast whose complete scans are all out of range is stored, unless it gets `wrong_units`. Only one
  with none gets `no_scans`.
- A spike is more than a limit from the median of the scans around it, in pressure, temperature or
  conductivity. A steep but steady gradient is therefore kept.
- Where wild readings are most of a neighbourhood, they're its median. So by default, 15 °C three
  times running in 10 °C water is averaged, as is the middle one of 15, 10, 15, 10, 15. More
  `neighbours` removes them.
- On a steep gradient, a spike can take good scans with it: 19, 18, 17, 30, 15, 14 °C loses the 18
  and the 17.
- A steep gradient at the very start or end of a cast isn't kept. The first and last `neighbours`
  scans are compared with a median from further in, so 20, 17, 14, 11, 8 °C keeps only the 14.
- A spike in any one reading removes the whole scan. Near an end of a cast, a scan takes its missing
  neighbours from the other side. In a short cast with two middle readings, a spike has to be too
  far from both, so a cast of one or two scans has no spikes.
- With `downcast.enabled`, a scan that despiking kept is only good if it's on the way down. The
  others are `in_air`, `soak`, `loop` or `upcast`. It's off by default, and then they're all good.
- A cast that was stored before there were `downcast` settings counts as having their defaults.
- Any of the lab's scientists may trim a cast, even a queued one, which stays queued. Its profile is
  remade at once with its own settings. The trim lasts until it's replaced or the cast is deleted.
- Density is potential density at the surface, by EOS-80, since density in place grows with pressure
  alone and would hide weak inversions.
- Salinity (PSS-78) and density come from a bin's means, and are rounded to 4 places before
  densities are compared. Outside salinities of 2 to 42 the formulas are extrapolated, and a
  salinity below 0 is taken as 0.
- Two emitted bins are consecutive, and are compared, even if those between them had too few scans.
- A cast in which no bin has enough good scans is stored, with an empty profile.
- A cruise has to be added before a ship uploads to it, and any of the lab's vessels then may.
- A cast is known by its cruise, vessel, station and number. The same bytes again get 200, and
  different ones get 409 until the cast is corrected or a manager deletes it.
- Part of a file gets `partial_upload` even where a cast is stored, unless it's all the bytes of a
  cast that is or was there. That's a retry, whatever its `Content-Range`. `line_break` and
  `wrong_units` come after 409 `taken`, as `bad_reading` does.
- Any of the lab's scientists may correct a cast's station and number, any number of times, but not
  its cruise or its vessel. A queued cast stays queued, and no profile is remade.
- A corrected cast's bytes get 200 at any station and number that it has had, unless another cast is
  there now. Then they're compared with that one, and get 409 `taken` if they differ. Any other bytes
  are stored at a former place as usual. Deleting a cast forgets where it has been.
- New settings apply to later uploads at once, and to stored casts when the cruise is reprocessed.
  A queued cast keeps its old profile until its turn, and then takes the settings of that moment.
- A download is refused first for access, and then if any cast that it covers is queued (409), even
  one with an empty profile. A sheet of many casts is then refused if they have different settings
  (409), and last if they have over 200,000 bins in all (422).
- Casts have different settings if any one setting differs, even `soak_depth` while `enabled` is
  false. A trim isn't a setting.
- A file's name joins codes with `_`, which a code may hold too. So the cruise `jan_A` and station
  `A` of `jan` both download as `jan_A_profiles.csv`.
- In a sheet, `is_inversion` is 1 or 0.
- A code for a vessel, a cruise or a station has 1 to 64 letters, digits, `.`, `_` or `-`, and
  begins with a letter or a digit. Its case matters.
- An account belongs to one lab, and its name is unique across all labs.
- An invitation works once, for a week, and only while the manager who made it is in the lab.
- An invitation that was made without a password survives the upgrade only if its maker still has a
  session from before it. Nothing else shows that their password hasn't changed since (rule 10).
- Someone who isn't a manager gets 403 for an invitation, before their password is looked at. Wrong
  passwords for invitations and for keys count toward one limit on guessing.
- A removed manager's keys work until someone revokes them, so that no ship is cut off at sea.
- A manager can't remove themselves. There's no password reset: a manager removes that person and
  invites them again, so a lab should have two managers.
