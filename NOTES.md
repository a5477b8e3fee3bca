# Notes

## Open questions
None.

## Rules that must always hold
1. A bin is in my profile only if it holds at least my minimum of good scans, and every such bin is.
2. A bin's averages are those of its good scans, and of no others.
3. Every scan in a bin has a pressure inside that bin's bounds, and no scan is in two bins.
4. A scan that was removed as a spike never contributes to any average.
5. An inversion is flagged between two consecutive bins of my profile exactly when the deeper one's
   density is lower than the shallower one's by more than my threshold.
6. Nobody outside my lab sees or changes its casts, and a ship's key can only upload.
7. A raw cast is stored once and never altered, and its profile, counts and verdicts always match
   the settings and the trim that are shown with it.
8. No download holds anything from a cast that's waiting to be reprocessed.
9. A missing reading is never taken for a number, and its scan is never in an average.
10. An invitation works only if its maker gave their password for it (unless it was made before that
    was asked for), and hasn't changed that password since.
11. With `downcast.enabled`, no scan in my profile is shallower than one in it that was measured
    earlier.
12. Neither the `downcast` settings nor a trim changes which scans are spikes or out of range.
13. A correction changes nothing but that one cast's station and number.
14. No two casts of one cruise and vessel ever have the same station and number.
15. A new upload that's accepted has one scan for each line after its header that isn't empty.
16. A refused upload stores nothing, and leaves its station and number free.
17. Every stored cast can be trimmed, reprocessed and downloaded, even if it would be refused today,
    and its `scans.csv` always agrees with its counts and profile.

## Other rules
These are the ones that neither SPEC.md nor README.md gives.

### Uploads
- An upload is refused first for its cruise, then as a part, for not being UTF-8, and as `taken`.
  Only then is it read: for `line_break`, for its columns, for its first bad row, and last for
  `no_scans` and `wrong_units`.
- A row of only commas is a scan with every reading missing, but an empty line isn't a scan.
- A quote that's still open at the end of a line gets `line_break` if more text follows, even if
  it's never closed. A line ends in LF or CR LF, so a lone CR in a quoted cell is no line break.
- A cast in which no bin has enough good scans is stored, with an empty profile, even if all its
  scans are out of range. A stored cast that the bad flag's range leaves with no complete scan gets
  one too.
- If several casts with the same bytes are or were at a place, a retry gets the one that's there
  now, or else the one that was uploaded first. Deleting a cast forgets where it has been.

### Processing
- A spike in any one reading removes the whole scan.
- Near an end of a cast, a scan takes its missing neighbours from the other side. So a steep
  gradient there isn't kept: 20, 17, 14, 11, 8 °C keeps only the 14. In a short cast with two middle
  readings, a spike has to be too far from both, so a cast of one or two scans has no spikes.
- Wild readings move the median. By default the middle 15 of 15, 10, 15, 10, 15 in 10 °C water is
  averaged, though more `neighbours` removes it. On a steep gradient, a spike can take good scans
  with it: 19, 18, 17, 30, 15, 14 °C loses the 18 and the 17.
- Salinity is by PSS-78, and density is potential density at the surface, by EOS-80, since density
  in place would hide weak inversions. Both are rounded to 4 places before densities are compared.
  Outside salinities of 2 to 42 the formulas are extrapolated, and a salinity below 0 is taken as 0.
- Two emitted bins are consecutive, and are compared, even if those between them had too few scans.
- A queued cast keeps its old profile until its turn, and then takes the settings of that moment.
- Only reprocessing gives an old cast the bad flag's range. An upgrade queues nothing, since that
  would change the cast's settings too, and a trim keeps its old rule, because of rule 12.

### Downloads
- A download is refused first for access, then for a queued cast, even one with an empty profile,
  then for `mixed_settings`, and last for `too_many_bins`.
- Casts have different settings if any one differs, even `soak_depth` while `enabled` is false.
- A file's name joins codes with `_`, which a code may hold too. So the cruise `jan_A` and station
  `A` of `jan` both download as `jan_A_profiles.csv`.

### Accounts
- An account belongs to one lab, and its name is unique across all labs.
- An invitation works once, for a week, and only while the manager who made it is in the lab.
- An invitation from before they took a password survives an upgrade only if its maker still has a
  session from before it. Nothing else shows that their password hasn't changed since (rule 10).
- Someone who isn't a manager gets 403 for an invitation, before their password is looked at. Wrong
  passwords for invitations and for keys count toward one limit on guessing.
- A removed manager's keys work until someone revokes them, so that no ship is cut off at sea.
- A manager can't remove themselves. There's no password reset: a manager removes that person and
  invites them again, so a lab should have two managers.
