# Reviews

## 2027-01-07, of 02ab161

Tried on the built server, on four cores, with nothing wrong found:
- 4,212 drawn uploads with changing settings, against a separate model of the rules: every version's
  sheet and count, and windows and paged comparisons. 1,500 drawn sets of pulses, with and without
  segments, against a brute-force fit.
- Odd text and extreme numbers, 32 MiB dumps of five kinds, 1,000 sensors with 2,000,000 samples, and
  a series with 40,000 versions.
- A stranger's requests, a key on another lab, repeated uploads, a small upload just behind a large
  one, and three labs uploading through eight kills and restarts.

### Bugs

The first two need a seam that has filled a great many separate gaps. README.md says only that such a
version is slow to download and compare. They start from these steps, on a hub with `period_us` 1,
`tolerance_us` 5 and `max_seam_us` 100000000. Each dump has the pulses `sync,0,0` and
`sync,1000000000,1000000000`, and each of these three is aligned within seconds.
1. With `max_gap_us` 1, send `reading,0,t,0`.
2. Send `reading,T,t,1` for each even T from 2 to 3,400,000, in one dump of just under 32 MiB.
3. Remove `max_gap_us`, and send `reading,3400000,t,7`. Its seam fills 1,700,000 gaps.

**1. A series stops being readable, and no later upload brings it back.**
- Input: the steps, and then the steps again with 4,000,000 added to both reference times. Ask for
  version 6's sheet with `from_us=0&to_us=2`.
- Right: the three samples that version 5 gives there. SPEC.md lets analysts fetch or compare any
  version, and every dump was within the limits and was reported as aligned.
- Seen: 507 `over_memory`, "ask for less at a time". A comparison in a window of four microseconds
  gets the same. So did each later version that I made, even after a restart, and even one whose dump
  replaced the whole series with two samples. Versions 3 and 5 still read.

**2. A sound dump of one reading can't be aligned, and holds up other dumps for minutes on end.**
- Input: the steps, and then step 3's dump again. Do that in four labs, and then send a dump of one
  reading from a fifth. One stranger can start the four.
- Right: the resent dump is aligned in about a second, as it was the first time. The fifth lab's takes
  its usual 0.06 s, or at most the added seconds of rule 6.
- Seen: each try at a resent dump was stopped after a minute or more, and all four were still
  `waiting` after eight minutes. The fifth lab's dumps took 61 s, 235 s and over 173 s, and 24 s to
  over 200 s in another run. With just one such lab, another lab wasn't delayed, but that lab's own
  next dump, for another hub, was stuck too. By NOTES.md, that ends in `server_fault` after two
  hours, which I didn't wait for. With 500,000 gaps, a resent dump of two readings was aligned, in
  48 s.

**3. A stranger can change the reply to a manager's retried upload.** This one is minor.
- Input: Ann uploads with her own token and `Idempotency-Key: k1`. Eve, who isn't in Ann's lab, adds
  Ann to a lab of her own, and removes her. Ann repeats the upload.
- Right: the first 202 and its dump's id, as Ann got from a repeat before Eve did that. README.md
  offers the header for safe retries, and Eve has no say in Ann's lab.
- Seen: 409 `already_done`, with no id to follow. A script that takes that for a refusal would send
  the dump again.

### For the owner to decide

These follow the ticket or NOTES.md, but could hurt a user. The first four leave a wrong sample with
no warning. They use the ticket's hub, and its dumps A and B, which give 48 at 300.
- **A repair doesn't mend a seam.** Send A, B with its first value as 9999, and then B. The sample at
  300 stays 4016.4. This is the open question in NOTES.md.
- **Nor does a dump that arrives late,** as when one fails and is resent after the next. Send A, then
  (530, 0) and (600, 0), and then (330, 78) and (480, 95). The samples at 300 and 500 stay 25.76 and
  3.36, which were drawn across the missing dump.
- **A seam can start at a reading that was repaired.** Send A with its last value as 9999 and its
  reference times 1 later, then A, and then B. The sample at 300 is 6152.08, since the old reading is
  closer by a microsecond. It's 6030.6 if the repair instead ends at (270, 27).
- **That's so even if a repair's span covered the reading.** With `max_gap_us` 300, send (0, 0) and
  (280, 9999), then (0, 0), (50, 5) and (1000, 100), and then (450, 45) and (460, 46). The replaced
  9999 comes back, as 8827.94 at 300 and 2972.65 at 400.
- **Seams slow a hub that's read again from the same start.** After one earlier dump, 720 dumps of 200
  sensors, each starting at the same time and ending a minute later than the last, took 298 s with
  `max_seam_us` and 18 s without. The time for one grew from 0.07 s to 0.93 s.
- **A stranger can leave someone in a lab that they can't quit,** by making them a manager and then
  leaving. They get 409 until they make someone else its manager.
