# Reviews

Each describes the commit that it names. README.md and NOTES.md say what holds today.

## 2027-01-07, of 02ab161

Tried on the built server, on four cores, with nothing wrong found:
- 4,212 drawn uploads with changing settings, against a separate model of the rules: every version's
  sheet and count, and windows and paged comparisons. 1,500 drawn sets of pulses, with and without
  segments, against a brute-force fit.
- Odd text and extreme numbers, 32 MiB dumps of five kinds, 1,000 sensors with 2,000,000 samples, and
  a series with 40,000 versions.
- A stranger's requests, a key on another lab, repeated uploads, a small upload just behind a large
  one, and three labs uploading through eight kills and restarts.

### Bugs

The first two need a seam that has filled a great many separate gaps. README.md says only that such a
version is slow to download and compare. They start from these steps, on a hub with `period_us` 1,
`tolerance_us` 5 and `max_seam_us` 100000000. Each dump has the pulses `sync,0,0` and
`sync,1000000000,1000000000`, and each of these three is aligned within seconds.
1. With `max_gap_us` 1, send `reading,0,t,0`.
2. Send `reading,T,t,1` for each even T from 2 to 3,400,000, in one dump of just under 32 MiB.
3. Remove `max_gap_us`, and send `reading,3400000,t,7`. Its seam fills 1,700,000 gaps.

**1. A series stops being readable, and no later upload brings it back.**
- Input: the steps, and then the steps again with 4,000,000 added to both reference times. Ask for
  version 6's sheet with `from_us=0&to_us=2`.
- Right: the three samples that version 5 gives there. SPEC.md lets analysts fetch or compare any
  version, and every dump was within the limits and was reported as aligned.
- Seen: 507 `over_memory`, "ask for less at a time". A comparison in a window of four microseconds
  gets the same. So did each later version that I made, even after a restart, and even one whose dump
  replaced the whole series with two samples. Versions 3 and 5 still read.

**2. A sound dump of one reading can't be aligned, and holds up other dumps for minutes on end.**
- Input: the steps, and then step 3's dump again. Do that in four labs, and then send a dump of one
  reading from a fifth. One stranger can start the four.
- Right: the resent dump is aligned in about a second, as it was the first time. The fifth lab's takes
  its usual 0.06 s, or at most the added seconds of rule 6.
- Seen: each try at a resent dump was stopped after a minute or more, and all four were still
  `waiting` after eight minutes. The fifth lab's dumps took 61 s, 235 s and over 173 s, and 24 s to
  over 200 s in another run. With just one such lab, another lab wasn't delayed, but that lab's own
  next dump, for another hub, was stuck too. By NOTES.md, that ends in `server_fault` after two
  hours, which I didn't wait for. With 500,000 gaps, a resent dump of two readings was aligned, in
  48 s.

**3. A stranger can change the reply to a manager's retried upload.** This one is minor.
- Input: Ann uploads with her own token and `Idempotency-Key: k1`. Eve, who isn't in Ann's lab, adds
  Ann to a lab of her own, and removes her. Ann repeats the upload.
- Right: the first 202 and its dump's id, as Ann got from a repeat before Eve did that. README.md
  offers the header for safe retries, and Eve has no say in Ann's lab.
- Seen: 409 `already_done`, with no id to follow. A script that takes that for a refusal would send
  the dump again.

### For the owner to decide

These follow the ticket or NOTES.md, but could hurt a user. The first four leave a wrong sample with
no warning. They use the ticket's hub, and its dumps A and B, which give 48 at 300.
- **A repair doesn't mend a seam.** Send A, B with its first value as 9999, and then B. The sample at
  300 stays 4016.4. This is the open question in NOTES.md.
- **Nor does a dump that arrives late,** as when one fails and is resent after the next. Send A, then
  (530, 0) and (600, 0), and then (330, 78) and (480, 95). The samples at 300 and 500 stay 25.76 and
  3.36, which were drawn across the missing dump.
- **A seam can start at a reading that was repaired.** Send A with its last value as 9999 and its
  reference times 1 later, then A, and then B. The sample at 300 is 6152.08, since the old reading is
  closer by a microsecond. It's 6030.6 if the repair instead ends at (270, 27).
- **That's so even if a repair's span covered the reading.** With `max_gap_us` 300, send (0, 0) and
  (280, 9999), then (0, 0), (50, 5) and (1000, 100), and then (450, 45) and (460, 46). The replaced
  9999 comes back, as 8827.94 at 300 and 2972.65 at 400.
- **Seams slow a hub that's read again from the same start.** After one earlier dump, 720 dumps of 200
  sensors, each starting at the same time and ending a minute later than the last, took 298 s with
  `max_seam_us` and 18 s without. The time for one grew from 0.07 s to 0.93 s.
- **A stranger can leave someone in a lab that they can't quit,** by making them a manager and then
  leaving. They get 409 until they make someone else its manager.

## 2027-01-07, of 0f988c5

This looked where the review above didn't. The code is the same, so its bugs are still open.

Tried on the built server, on four cores, with nothing wrong found:
- Data from three earlier releases, each killed with dumps waiting, upgraded both directly and one
  release at a time. Every sheet matched a new server's, before and after seams were turned on.
- Writes and syncs that fail as on a full disk, for 20 s during a backlog. The largest dumps with
  `STET_MEMORY` from 2G down to 256M, where each was either refused or aligned.
- Stored files that were cut, changed, swapped or removed, a data folder reached by a link, and two
  servers on one folder. Nothing wrong was served. A journal that's cut in half after a kill loses its
  later versions, and the log says that it was cut.
- 1,000 hubs uploading at once, a large upload among a stream of small ones, an upload that takes over
  five minutes, uploads that stop early, odd headers, paths and JSON numbers, and another lab's cursors.
- A sheet of 100,000,000 samples, nine downloads at once, and downloads that are cut by a stop, a kill
  or the member's removal, each of which curl reported as an error.

### Bugs

**1. A repair can be overwritten by a large chunked upload that was sent just before it.** It takes a
repair that's sent within about 20 ms.
- Input: on a hub with `period_us` 100 and `tolerance_us` 5, send the lines `sync,0,0`,
  `sync,10000,10000` and `reading,0,t,9999`, padded with a comment to just under 32 MiB. Use
  `Transfer-Encoding: chunked`, in chunks of 64 KiB. Wait until the server has read every byte, which
  is when both ends' queues in /proc/net/tcp are empty. Then, on another connection, send the same
  three lines with 20 for 9999, and no padding.
- Right: the latest version has (0, 20). By NOTES.md, an upload counts as sent once the server has
  read its last byte, and rule 5 has dumps processed in the order that they were sent.
- Seen: both got 202, but the repair was accepted first, so the latest version had (0, 9999), with no
  warning. That happened in 16 of 20 tries, in 8 of 20 with a further pause of 10 ms, and in 3 of 20
  with 20 ms. It never did with a `Content-Length`, or with chunked dumps of 2 or 8 MiB.

**2. The latest versions of a very long series can't be compared.** It takes a lab that's near its
quota of dumps, and has sent nearly all of them for one hub.
- Input: on a hub with `period_us` 10000000, `tolerance_us` 5 and `max_seam_us` 20000000, send
  1,000,000 back-to-back dumps of a minute each, which is under two years' worth. Each has a perfect
  pulse at either end, and readings of one sensor 5 s and 55 s in. Ask for
  `compare?before=999999&after=1000000`.
- Right: the last dump's six samples, as added. SPEC.md lets analysts compare versions, and NOTES.md
  lets a lab have 1,000,000 dumps.
- Seen: 507 `over_memory`, "ask for less at a time". It's the same after a restart, with `limit=1` and
  a window of one microsecond. Comparing a version with the one before worked at every 50,000th from
  550,000 to 950,000, but failed at 948,641. Version 1,000,000's sheet is still sent, in 27 s.

### For the owner to decide

- **A retry with the same `Idempotency-Key` can undo a repair.** Upload a faulty dump with the header,
  then its repair, and then retry the first. If the collector has been given a new key, or 25 hours
  have passed (tried in a simulation), the retry is a new dump, and the faulty values are back.
  README.md says that the header makes a retry safe, and gives neither limit.
- **A collector that sends that header gets 100,000 uploads a day.** The next got 429, with a
  `Retry-After` of nearly a day. Neither README.md nor NOTES.md has this limit, which a lab would meet
  in resending ten weeks of one-minute dumps.
- **A slightly slow clock can empty a span.** With `period_us` and `max_gap_us` both 1000000, send a
  reading at each second of hub time from 0 to 10, with `sync,0,500000` and `sync,10000000,10500000`.
  That makes ten samples. Resend it with 10500010, a drift of 1 ppm, and it's aligned with none, which
  removes all ten. README.md doesn't say that `max_gap_us` goes by corrected times.
- **Samples that were put at the wrong time outlast their repair.** Send readings from 0 to 200 with
  both reference times 700 too late, and then the same dump with the right ones. The latest version
  has the readings at both places, and no route withdraws a dump.
- **A manager who's removed can still change series,** with a key that they made. NOTES.md says so, but
  the removal's reply doesn't mention their keys.
- **A stranger can put a look-alike in someone's list of labs.** Eve starts a lab with the same name as
  Ann's, and makes Ann a manager. Ann's `GET /labs` then has two that differ only in their ids, and Eve
  can read whatever Ann sends to the wrong one.
- **A sound dump can fail with a reason that's untrue.** With `segment_us` 1000 and `tolerance_us` 5,
  the pulses (0, 0), (998, 1000), (1000, 1001), (2000, 1994) and (3000, 3001) get `clock_reversed`, as
  README.md warns. But the message is "the pulses' reference times don't advance", though they do, and
  it names no pulse or line.
