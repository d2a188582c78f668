# Notes

## Open questions
None.

## Rules that must always hold
1. An upload never changes or removes a sample outside its own span. Its seam only adds samples at
   times that had none.
2. Every version that I was told was made can be downloaded and compared. It always reads the same,
   and its raw dump is kept.
3. Times in a series strictly increase, so none appears twice. Within a dump, a later hub time never
   gets an earlier corrected time.
4. Either every sync pulse ends up within my tolerance, under the very correction that moves the
   readings, or I'm told the first that misses and no version is written. No straight line fits the
   three pulses that the failure gives me.
5. A dump that was accepted is processed exactly once, even after a crash, and before any that I send
   once it has its 202.
6. My dump never waits for another lab's backlog to clear, though the shared store may add seconds.
7. Nobody outside my lab can see or change its data.
8. An aligned dump is within every limit that its hub had when it arrived, and a refused one makes
   no version. The limits change nothing about a dump that's within them. The limit on drift is for
   each segment's line, and not for the bridges between them.
9. Part of a record is never taken for a whole one.
10. A seam's sample is always between the values of two readings that I sent for that sensor. No seam
    is filled if it's longer than I allow, or if it starts in a dump that a later upload has
    overlapped for that sensor.

## Other rules
- A gap in a re-upload removes the earlier samples there.
- Every sensor in an aligned dump gets a new version, even if no sample changed.
- Of a sensor's readings that land on the same microsecond, the last is used.
- One bad line fails the whole dump.
- A pulse whose reference time stands still or goes back is accepted if it's within the tolerance.
- A shared pulse has to fit the lines of both its segments.
- A pulse's corrected time may be outside 0 to 2^53 - 1. Only a reading's has to be inside.
- Segments' drifts are compared exactly, and not as they're rounded in `drift_ppm`.
- When no line fits a segment, the pulse that's named is the one without which all its others fit, or
  of several such, the one whose absence leaves the closest fit, and then the latest. If there's none,
  it's the first that can't be fitted together with those before it in the segment.
- A dump is aligned with the settings that its hub had when it was accepted, which is its
  `received_at`, even if the upload had to wait for that.
- An upload joins its hub's line a little after the server has read its last byte, and keeps its place
  from then on. That can take tens of milliseconds for a large chunked one.
- A lab's dumps are aligned one at a time, and labs take turns for the workers.
- While a lab has a dump waiting, its uploads of over 1 MiB are slowed to about 64 MiB a second.
- A failed dump's bytes aren't kept, so a collector should keep its copy until the dump is aligned.
- If the server keeps failing on a dump for about two hours, that dump fails with `server_fault`, and
  the lab's later ones go on. A full disk only delays it.
- Nothing can be deleted but a membership or a key.
- A lab may have 1,000,000 dumps, 256 GiB of raw dumps, 20 billion samples, 10,000 hubs, 1,000 members
  and 100 keys. A person may start 20 labs, and download 8 sheets at once.
