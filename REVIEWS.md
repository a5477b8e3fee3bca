# Reviews

## 2027-01-07, at bff11c2
**No bug found.** These were tried on the running server, with Postgres:
- Odd JSON, paths and queries for corrections, trims, settings and lists. Odd CSV, such as a
  byte-order mark, quotes, NULs, huge exponents and a file joined to itself.
- Another lab, a ship's key and a stranger on each route of a cast. Keys after a new password, after
  their maker's removal and after being revoked.
- 3,000 corrections, retries, trims, changes of settings, reprocessings and downloads, 8 at a time,
  on 120 casts. No cast was lost or doubled, and no two shared a place. Every verdict and mean
  matched a separate model in exact fractions, and every flag matched the densities shown.
- Uploads as slow as 300 bytes a second, and ones whose connection was cut, which stored nothing.
- Killing the server during reprocessing. The sheet was refused until a restart had finished the job.
- A cruise of 8,000 casts, the widest sheet, and eight of the largest uploads at once. Those took 4 s
  each in turn, so another write in that lab waited 29 s. Another lab's upload didn't wait.

### For the owner to decide
Each of these follows README.md or NOTES.md, but could hurt a user. All were seen with the default
settings, unless they say otherwise. "The plain cast" has a scan every 0.1 dbar from 0, at 10 °C
and 3.5 S/m, and its salinity is 31.86.

1. **Scans in air are averaged by default.** Ten scans at 0.1 dbar and 0 S/m ahead of the plain cast
   give its top bin a salinity of 14.89, with no spike or flag. Should `downcast.enabled` be on?
2. **With it on, a cast with no soak loses its top.** The plain cast to 8 dbar has only the bins
   from 5 dbar down. Only its count of 50 `soak` shows that.
3. **Sea-Bird's bad flag can be averaged as 0.** Printed with `%.18e`, which is the default of
   NumPy's `savetxt`, it's `-9.989999999999999992e-29`. Three of those running, as temperatures in
   the plain cast, give a bin of 7 °C and a false inversion below it. Should a near miss be missing?
4. **Three wild scans running are averaged.** At 15 °C in the plain cast, they give a bin of 11.5 °C
   and a false inversion, with no spike counted. Is 2 `neighbours` enough?
5. **Conductivity in mS/cm gets 201.** Seawater (35) is all out of range, so the profile is empty.
   Brackish water (5) is in range, and shows a salinity of 47.5 where 3.86 is right.
6. **After a swap, a ship's retry gets 409.** Upload X as A 1 and Y as A 2, and swap them. X sent
   again as A 1 gets "A different cast has that number", with no hint that X is stored. Sent as A 3,
   it's stored twice. Should a cast's bytes get 200 at a former place even when that's taken?
7. **A sheet doesn't show that it's out of date.** Change `bin_size` without reprocessing, and the
   download still gets 200 with the old bins. No sheet names the settings that made it.
8. **A removed manager's key still uploads,** so someone who has left can add casts until it's
   revoked. Removing them gives no warning that they made keys.
9. **A steep gradient at an end of a cast is removed.** 20, 17, 14, 11, 8 °C has four spikes, so a
   sharp surface layer can go missing.
