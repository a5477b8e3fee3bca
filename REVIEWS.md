# Reviews

## 2027-01-07, at bff11c2
**No bug found.** These were tried on the running server, with Postgres:
- Odd JSON, paths and queries for corrections, trims, settings and lists. Odd CSV, such as a
  byte-order mark, quotes, NULs, huge exponents and a file joined to itself.
- Another lab, a ship's key and a stranger on each route of a cast. Keys after a new password, after
  their maker's removal and after being revoked.
- 3,000 corrections, retries, trims, changes of settings, reprocessings and downloads, 8 at a time,
  on 120 casts. No cast was lost or doubled, and no two shared a place. Every verdict and mean
  matched a separate model in exact fractions, and every flag matched the densities shown.
- Uploads as slow as 300 bytes a second, and ones whose connection was cut, which stored nothing.
- Killing the server during reprocessing. The sheet was refused until a restart had finished the job.
- A cruise of 8,000 casts, the widest sheet, and eight of the largest uploads at once. Those took 4 s
  each in turn, so another write in that lab waited 29 s. Another lab's upload didn't wait.

### For the owner to decide
Each of these follows README.md or NOTES.md, but could hurt a user. All were seen with the default
settings, unless they say otherwise. "The plain cast" has a scan every 0.1 dbar from 0, at 10 °C
and 3.5 S/m, and its salinity is 31.86.

1. **Scans in air are averaged by default.** Ten scans at 0.1 dbar and 0 S/m ahead of the plain cast
   give its top bin a salinity of 14.89, with no spike or flag. Should `downcast.enabled` be on?
2. **With it on, a cast with no soak loses its top.** The plain cast to 8 dbar has only the bins
   from 5 dbar down. Only its count of 50 `soak` shows that.
3. **Sea-Bird's bad flag can be averaged as 0.** Printed with `%.18e`, which is the default of
   NumPy's `savetxt`, it's `-9.989999999999999992e-29`. Three of those running, as temperatures in
   the plain cast, give a bin of 7 °C and a false inversion below it. Should a near miss be missing?
4. **Three wild scans running are averaged.** At 15 °C in the plain cast, they give a bin of 11.5 °C
   and a false inversion, with no spike counted. Is 2 `neighbours` enough?
5. **Conductivity in mS/cm gets 201.** Seawater (35) is all out of range, so the profile is empty.
   Brackish water (5) is in range, and shows a salinity of 47.5 where 3.86 is right.
6. **After a swap, a ship's retry gets 409.** Upload X as A 1 and Y as A 2, and swap them. X sent
   again as A 1 gets "A different cast has that number", with no hint that X is stored. Sent as A 3,
   it's stored twice. Should a cast's bytes get 200 at a former place even when that's taken?
7. **A sheet doesn't show that it's out of date.** Change `bin_size` without reprocessing, and the
   download still gets 200 with the old bins. No sheet names the settings that made it.
8. **A removed manager's key still uploads,** so someone who has left can add casts until it's
   revoked. Removing them gives no warning that they made keys.
9. **A steep gradient at an end of a cast is removed.** 20, 17, 14, 11, 8 °C has four spikes, so a
   sharp surface layer can go missing.

## 2027-01-07, at 04becd4
**No bug found.** This looked where the review above didn't, on the running server, with Postgres:
- Accounts: odd names and labels, a name reused after its removal, one invitation used four times at
  once, two managers removing each other, and a removal during a join, a new key and a new password.
- An upgrade from the build at ae3a2f3, with 300 casts that had just been queued. The sheet was the
  same, byte for byte, and the old key, session and invitation still worked.
- Two copies on one database, with 188 of their connections killed during 600 uploads, corrections,
  trims and retries, and 25 reprocessings. Each failure was a 503 that a retry put right. Every cast
  was there once, with the right count of good scans, and paging listed them all in order.
- Reprocessing 20,000 casts, which took about two minutes and didn't hold up another lab. 32 large
  downloads at once, and one that was read over 89 s. The longest codes and number in a file's name.
- Chunked, gzipped and UTF-16 uploads, odd line ends, stray quotes, and other tools' fill values.
- A case for each row of README.md's "Limits, and how to mend each" but the first, which is 2 above.
  Each mend worked.

### For the owner to decide
These go on from the list above, with the same defaults and the same plain cast.

10. **Finer bins can hide every inversion.** Warm the plain cast by 0.1 °C a dbar, down to 10 dbar,
    so its density falls by 0.76 kg/m³. It has 9 flags, but none with `bin_size` 0.2 and `min_scans`
    2. A gap does the opposite: at 0.01 °C a dbar it has none, but without its scans from 2 to 48
    dbar, the bin at 48 is flagged. Should README.md say to change the threshold with the bins?
11. **An old copy that's left running through an upgrade gives wrong results.** One built at ae3a2f3
    ran beside this build. After `downcast.enabled` was set and the cruise reprocessed, 92 of 302
    casts came off the queue with it still false. The old copy also stored a corrected cast again on
    a retry. Should README.md say to stop every old copy first?
12. **Quotes in an ignored column can swallow scans.** Give 50 scans a `note` column, with `"pump on`
    on the 6th and `off"` on the 41st. That gets 201 with 15 scans. A ditto mark, `"`, on the last 48
    rows leaves 26. Both are valid CSV. Should a line break inside a cell be refused?
13. **A quote in an ignored column can refuse a cast.** A latitude of `41°31'30"N`, unquoted, gets
    400. So do spaces after the header's commas, though they're allowed around a reading.
14. **A cast that's sent while it's still being logged keeps its place.** The first 20 scans of 50
    get 201, and the whole cast then gets 409 until the part is moved or deleted. A PUT whose
    `Content-Range` says that it's only a part gets 201 too.
15. **A trim can get 200 and not do what was meant.** By default it changes no bin, since `enabled`
    is false. With that on, `{"last_scan": 270}` after `{"first_scan": 201}` clears the first, and
    my cast's profile was its soak again.
16. **With `enabled`, a few wrong pressures can cost most of a cast.** In a descent to 50 dbar, three
    scans of 0 dbar at 40 leave 10 bins of 50. Three of 99 dbar at 10 leave the top 10 and a false
    bin at 99. README.md gives the mends, but nothing says which casts need them.
17. **A slow logger gets an empty profile.** One scan a dbar, as at 1 Hz and 1 m/s, gets 201 and no
    bins, since `min_scans` is 3. The cruise's sheet has no row for such a cast.
18. **A deleted cast can come back.** If a ship's script sends its whole folder again, the wrong
    upload that a manager deleted gets 201.
19. **Each station's sheet has the same name,** `jan_profiles.csv`, as the whole cruise's does, so
    one download can overwrite another. A mistyped station, as `a` for `A`, gets 200 and no rows.
