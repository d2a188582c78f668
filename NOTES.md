# Notes

## Open questions
None.

## Rules that must always hold
1. An upload never changes or removes a sample outside its own span. Its seam only adds samples at
   times that had none.
2. A version that I could read once always reads the same, and its raw dump is kept.
3. Times in a series strictly increase, so none appears twice.
4. Either every sync pulse ends up within my tolerance, under the very correction that moves the
   readings, or I'm told the first that misses and no version is written. No straight line fits the
   three pulses that the failure gives me.
5. A dump that was accepted is processed exactly once, even after a crash, and before any that I send
   once it has its 202.
6. My dump never waits for another lab's backlog to clear, though the shared store may add seconds.
7. Nobody outside my lab can see or change its data.
8. An aligned dump is within every limit that its hub had when it arrived, and a refused one makes
   no version. The limits change nothing about a dump that's within them. The limit on drift is for
   each segment's line, and not for the bridges between them.
9. Part of a record is never taken for a whole one.
10. Segments never put my readings out of order: within a dump, a later hub time never gets an
    earlier corrected time.
11. A dump with one segment gives the same samples or failure as from a hub without `segment_us`.
12. No sample is made across a seam that's longer than I allow.
13. A seam's sample is always between the values of two readings that I sent for that sensor.
14. A hub that has never had `max_seam_us` gives the same versions as before there were seams.
15. No new seam starts in a dump that a later upload has overlapped for that sensor.
16. Every version that I was told was made can be downloaded and compared.

## Other rules
- A series is one sensor of one hub. Two hubs' sensors of the same name are separate series.
- A dump's span is worked out for each sensor, from its first reading to its last. Everything in that
  span is replaced, so a gap in a re-upload removes the earlier samples there.
- Every sensor in an aligned dump gets a new version, even if no sample changed.
- No sample is made between the last reading of one dump and the first of the next, unless that seam
  is filled. It is if both dumps arrived with `max_seam_us`, and it's no longer than the later
  upload's `max_seam_us` or `max_gap_us`.
- A seam starts at the closest last reading that's strictly before its end, or of a tie, the one sent
  last. If that dump arrived without `max_seam_us`, or has since been overlapped, the seam isn't
  filled, and no reading further back is tried.
- A seam's sample stays as it is when a reading at either end is repaired, until a dump's own span
  covers it.
- A gap in an earlier dump is a hole like any other, if a later dump's seam crosses it.
- A seam's samples count in its version's `samples`, the dump's 2,000,000 and the lab's quota, but
  don't move the version's `from_us`.
- Readings before the first pulse or after the last are corrected by the first or the last
  segment's line, as far out as the hub's `max_extrapolation_us` allows.
- Of a sensor's readings that land on the same microsecond, the last is used.
- One bad line fails the whole dump. So do pulses whose best line doesn't run forward. A pulse whose
  reference time stands still or goes back is accepted if it's within the tolerance.
- Each segment gets one straight line, and without `segment_us` a dump is one segment. A clock that
  changes its rate within a segment by more than the tolerance allows fails the whole dump.
- A shared pulse has to fit the lines of both its segments, though only the later one corrects it.
- A pulse's corrected time may be outside 0 to 2^53 - 1. Only a reading's has to be inside.
- Segments' drifts are compared exactly, and not as they're rounded in `drift_ppm`.
- When no line fits a segment, the pulse that's named is the one without which all its others fit, or
  of several such, the one whose absence leaves the closest fit, and then the latest. If there's none,
  it's the first that can't be fitted together with those before it in the segment.
- A dump is aligned with the settings and limits that its hub had when it arrived. For an upload that
  had to wait, that's when it was accepted, which is its `received_at`. A hub's period never changes.
- An upload joins its hub's line a little after the server has read its last byte, and keeps its place
  from then on. That can take tens of milliseconds for a large chunked one.
- A lab's dumps are aligned one at a time, in the order that they were accepted. Labs take turns
  for the workers.
- While a lab has a dump waiting, its uploads of over 1 MiB are slowed to about 64 MiB a second.
- A failed dump's bytes aren't kept, so a collector should keep its copy until the dump is aligned.
- If the server keeps failing on a dump for about two hours, that dump fails with `server_fault`, its
  bytes are dropped, and the lab's later ones go on. A full disk only delays it.
- Nothing can be deleted but a membership or a key. A lab may have 1,000,000 dumps, 256 GiB of raw
  dumps, 20 billion samples, 10,000 hubs, 1,000 members and 100 keys. A person may start 20 labs, and
  download 8 sheets at once.
- A manager may add anyone who has an account, without asking them. A lab always keeps a manager.
- A key works until it's revoked, even if the manager who made it leaves.
