# Hub dump realignment service

This HTTP service is for labs whose sensor hubs have clocks that drift. A lab uploads a hub's raw
*dump*, which has its sensors' *readings* and its *sync pulses*. Each pulse gives one moment on both
the hub's clock and the lab's reference clock. A background job fits the drift to the pulses,
corrects the readings' times, and turns the readings into evenly spaced *samples*.

The samples of one sensor of one hub make a *series*, and each dump makes a new *version* of its
sensors' series. It replaces only the samples in its *span*, which runs from that sensor's first
reading in the dump to its last. So you repair a bad stretch by sending it again. Every version is
kept, and can be downloaded as a CSV sheet or compared with another.

## Running it

Build the server and start it:

    stet build      # writes tmp/main
    tmp/main

It reads four settings from the environment. It listens on `HOST` (127.0.0.1) and `PORT` (8080), keeps
its data in the folder `DATA` (data), and aligns up to `WORKERS` (4) dumps at once.

Run this example in another shell, with Python 3 and curl 7.82 or later. It signs up, starts a lab,
declares a hub that has a sample each second, and makes a key for the program that collects its
dumps. It then uploads a dump and a repair, and reads the result.

```sh
field() { python3 -c "import json, sys; print(json.load(sys.stdin)['$1'])"; }
api=http://127.0.0.1:8080
token=$(curl -s $api/join --json '{"name": "ann", "password": "a long password"}' | field token)
ann="Authorization: Bearer $token"
lab=$api/labs/$(curl -s -H "$ann" $api/labs --json '{"name": "Optics"}' | field id)
curl -s -H "$ann" -X PUT $lab/hubs/attic --json '{"period_us": 1000000, "tolerance_us": 500,
  "max_drift_ppm": 200, "max_extrapolation_us": 5000000}' >/dev/null
key=$(curl -s -H "$ann" $lab/keys --json '{"label": "attic collector"}' | field key)

upload() {
  curl -s -H "Authorization: Bearer $key" $lab/hubs/attic/dumps --data-binary @- | field status
}
upload <<END
sync,0,1800000000000000
reading,0,temp,20
reading,4000400,temp,22
sync,10001000,1800000010000000
END
upload <<END
sync,0,1800000000000000
reading,2000200,temp,30
reading,3000300,temp,31
sync,10001000,1800000010000000
END

sleep 1
curl -s -H "$ann" $lab/series/attic/temp/versions/2/sheet
curl -s -H "$ann" "$lab/series/attic/temp/compare?before=1&after=2"
```

Each dump waits a moment to be aligned. The repair then replaces two of the five samples:

```text
waiting
waiting
time_us,value
1800000000000000,20
1800000001000000,20.5
1800000002000000,30
1800000003000000,31
1800000004000000,22
{"differences":[{"time_us":1800000002000000,"before":21,"after":30},{"time_us":1800000003000000,"before":21.5,"after":31}]}
```

## Dumps

A dump is text with one record on each line. Blank lines, and those that begin with `#`, are skipped.

    sync,HUB_TIME,REFERENCE_TIME
    reading,HUB_TIME,SENSOR,VALUE

Every record ends in a line feed. A last line without one fails the dump with `cut_short`, unless
it's blank or a comment, or an earlier line is bad. A cut between two lines can't be seen, so what's
left of such a file is taken to be the whole dump.

Times are whole microseconds from 0 to 2^53 - 1, and values are numbers from -1e300 to 1e300. The
name of a sensor or a hub is a letter or digit, and then up to 63 of those or of `_ - .`. A dump needs
at least two pulses. Their hub times must increase, and a sensor's hub times mustn't go back. It may
have 32 MiB and 1,000 sensors, and make 2,000,000 samples.

The drift is fitted as the straight line whose worst error is smallest. That line has to bring every
pulse within the hub's `tolerance_us` of its reference time, or the dump fails with `pulse_misses`.
Samples are at the multiples of the hub's `period_us`. They're interpolated linearly, except between
readings that are more than its optional `max_gap_us` apart.

**`max_gap_us` goes by corrected times, so leave room for drift.** If it's exactly the time between
readings, a slightly slow clock can leave a span with no samples. Without `max_gap_us`, an outage is
interpolated across, however long it was.

A dump's `status` is `waiting`, then `aligned` or `failed`. An aligned dump lists the `versions` that
it made, and reports on the hub's `clock`. A failed one has a `failure` with a `code`, a `message`,
the `line` at fault if there is one, and for `pulse_misses`, that `pulse`'s number and times.

A `pulse_misses` failure also has `conflicts_with`: two other pulses, in the dump's order, each with
its number, times and `line`. No straight line brings all three within the tolerance. So at least one
of the three is wrong, and it may not be the one that's named. A failure that an earlier release
stored has no `conflicts_with`.

### Limits that catch a damaged dump

**Samples that were put at the wrong time outlast their repair,** which replaces only its own span,
and no dump can be withdrawn. One wrong digit in a pulse or a reading can also stretch a dump over
good samples. To stop that, a hub may declare either or both of these limits:
- `max_drift_ppm` is from 0 to 1,000,000. A dump whose fitted drift is further from zero than that
  fails with `drift_too_large`, and the failure gives the `drift_ppm` that was found.
- `max_extrapolation_us` is from 0 to 2^53 - 1. A dump with a reading more than that before its first
  pulse or after its last, on the hub's clock, fails with `reading_too_far`. The `line` is that of
  the first such reading in the file.

They're checked in that order, after the lines and the pulses, and before `out_of_range` and
`too_many_samples`. A wrong digit that leaves a dump within both isn't caught by them.

### A clock whose drift changes

A crystal speeds up and slows down with its room, so one line may not fit a long dump. A hub that
declares `segment_us`, from 1 to 2^53 - 1, has its dumps' pulses divided into segments.

A segment ends at the first pulse that gives it three pulses or more, and a length of `segment_us` or
more on the hub's clock. The next starts at that same pulse. Pulses that are left over join the last
complete segment, so **the last may be about twice as long**. If none is complete, there's just one,
and the dump gets the same samples or failure as it would without `segment_us`.

Each segment's line moves the readings in it, and the first and last lines also move those outside the
pulses. A shared pulse is corrected by the later line. From the pulse before it, readings follow a
*bridge*, which is the straight line between those two pulses' corrected times, so time doesn't jump.
Samples run straight across segments, and the dump still makes one version for each sensor.

**To choose `segment_us`,** go by how fast the drift changes. If it changes steadily by D ppm over a
segment of S seconds, the line misses by about D × S / 16 microseconds, plus the pulses' jitter. So
twice the length misses by four times as much, and the tolerance has to allow for that in the last
segment. A clock that swings 1 ppm either way over a day misses by up to 60 in an hour, and 240 in
two, so at a tolerance of 500, use an hour: 3600000000.
- Don't make it shorter than you need. A segment with few pulses follows their jitter, so it reports a
  larger drift, may pass `max_drift_ppm`, and is less likely to catch a wrong pulse.
- Keep it over a thousandth of your longest dump, which may have 1,000 segments.
- **A long gap between pulses can still fail its segment,** which has to stretch across the gap.

After `too_few_pulses`, the checks come in this order:
1. `too_many_segments`, if there are more than 1,000.
2. `pulse_misses`, for the earliest segment that no line fits. All three pulses are from that segment,
   and are numbered from the start of the dump.
3. `clock_reversed`, if a segment's line or a bridge doesn't run forward. Jitter can reverse a bridge
   whose pulses are within twice the tolerance of each other, even if their reference times advance.
4. `drift_too_large`, for the earliest segment that's past `max_drift_ppm`. Bridges aren't held to it.
5. `reading_too_far`, from the dump's first and last pulses, and then the rest.

The `clock` then has `segments`, a list of `{first_pulse, last_pulse, drift_ppm}` with pulses numbered
from 1. Its own `drift_ppm` is that of the segment that's furthest from zero, or the earliest of those.

### Back-to-back dumps

A dump's samples stop at its last reading, so back-to-back dumps can leave a hole between them. A
sensor's *seam* is the time between its first reading in a dump and the closest last reading before
that, in any of the hub's earlier aligned dumps. Of two at the same corrected time, it's the one that
was sent last. A hub that declares `max_seam_us`, from 1 to 2^53 - 1, has its seams filled.

Both dumps have to arrive while the hub has the setting, and the seam can't be longer than the later
upload's `max_seam_us` or `max_gap_us`. The multiples of `period_us` inside it then get samples, which
are interpolated between the two readings. They're in the later upload's version, and count in its
`samples`, the dump's 2,000,000 and the lab's quota. Its `from_us` and `to_us` are still the times of
its own readings. A dump fills nothing after its last reading, so send dumps in order.

A seam isn't filled if the dump that it starts in has since been *overlapped*: that is, if a later
aligned dump's span for that sensor shares any time with its span. Spans include their ends, and leave
out seams. No reading further back is tried, and the new dump is still aligned. So **a partial repair
can leave a hole** before the next dump. To avoid that, have the repair end no earlier than the dump
that it repairs.

A seam never replaces a sample. It only fills the times that have none, so a repair still changes
nothing outside its own span. That means that **a seam's sample outlasts a repair of either reading,
and a dump that arrives late** between the two. To correct it, send a dump whose readings span it.

Keep `max_seam_us` near the time between readings. A long seam can fill the gaps that a smaller
`max_gap_us` once left in an earlier dump.

**Seams slow a hub that's read again and again from one start.** In one trial, 720 such dumps of 200
sensors took 337 s, against 20 s without `max_seam_us`.

## The order of uploads, and retries

**An upload is sure to be earlier than another only once it has its 202,** so wait for that before you
send its repair. Two that are under way together may be accepted in either order, even if every byte
of one had been sent before the other began. The one that's accepted later replaces the other's
samples.

A hub's dumps are accepted one at a time, and a lab's dumps of over 1 MiB take turns too. So during a
backlog an upload may wait. It gets 429 after four minutes, or 503 if the server has no memory to hold
it, and should then be sent again. It counts as a new upload, so it replaces any repair that was sent
meanwhile.

An upload that's retried with the same `Idempotency-Key` header gets its first reply, and isn't
accepted twice. That has limits:
- The header is remembered for 24 hours, and only for the key or the account that sent it. A later
  retry, or one with another key or account, is a new upload, **which can undo a repair**.
- A caller gets 100,000 different ones a day. After that, an upload with a new one gets 429.
- 409 `already_done` means that the dump was accepted, though its reply can't be shown again. Don't
  resend it. A member can find its id in `GET /dumps`.

## Routes

`POST /join` and `POST /login` take `{name, password}` and return a bearer token, which `POST /logout`
ends. `POST /labs {name}` starts a lab with you as its manager, and `GET /labs` lists yours. The rest
are under `/labs/LAB`. A lab's members are managers and analysts, and its collectors use keys.

| Route | Who | What it does |
|-|-|-|
| `GET /members`, `GET /hubs` | members | Lists them |
| `POST /members {name, role}` | managers | Adds a `manager` or an `analyst`, or changes their role |
| `DELETE /members/ID` | managers, or that member | Removes a member |
| `POST /keys {label, password}` | managers | Makes a key, which is shown once. The password is needed from ten minutes after logging in |
| `GET /keys`, `DELETE /keys/ID` | managers | Lists or revokes keys |
| `PUT /hubs/HUB {period_us, tolerance_us, max_gap_us, max_drift_ppm, max_extrapolation_us, segment_us, max_seam_us}` | managers | Declares a hub. An optional setting that's left out is removed |
| `POST /hubs/HUB/dumps` | managers, keys | Accepts a dump, with 202. It takes an `Idempotency-Key`, within the limits above |
| `GET /dumps/ID` | members, keys | Shows what became of a dump |
| `GET /dumps`, `GET /dumps/ID/raw` | members | Lists dumps, or downloads one that was aligned |
| `GET /series`, `GET /series/HUB/SENSOR/versions` | members | Lists series, or versions with the dump and span of each |
| `GET /series/HUB/SENSOR/versions/N/sheet` | members | Downloads a version as CSV |
| `GET /series/HUB/SENSOR/compare?before=N&after=M` | members | Lists the samples that were changed, added or removed |

A sheet or a comparison takes `from_us` and `to_us`, which are inclusive. A comparison returns up to
`limit` differences (1,000 by default, and 100,000 at most). While it has a `next_from_us`, pass that
as `from_us` for more, even if the page was empty. Lists of labs, hubs, dumps, series and versions
take a `limit` (100 by default, and 1,000 at most), and a `cursor`, which is the last page's `next`.

**A removed manager's keys work until they're revoked,** so look at `GET /keys` when one leaves.

**Any manager can add you to their lab,** without asking. It may have the same name as yours, so go by
a lab's id. They can also leave you as its only manager, and then you can't leave until you've made
someone else one, since a lab always keeps a manager.

## Before you deploy it

**Run it on a network that only its labs can reach.** Anyone who can reach the service may sign up
and start 20 labs. An 85-byte dump can make 32 MB of samples, so a stranger could fill the disk, and
in one trial held up every lab's dumps for 10 s.

A dump never waits for another lab's backlog to clear, but labs share one store, so heavy uploads slow
everyone's writes. On four cores, a small dump that takes 0.02 s alone took up to 2 s beside one lab's
backlog of the largest dumps, and up to 18 s beside eight labs'.

Data from earlier releases opens as it is, but going back to one needs a backup. The release that first
had seams stored a list of the gaps that each one filled. Every million of those adds about 0.03 s to
reading that series, so about a billion would take a comparison past its 30 s.

## What's proved, and what's only tested

`stet prove --thorough` checks the proofs, and `stet test --thorough --scripts` runs the tests.

A proof covers every input, but it doesn't show that a request or a dump gets finished, which may
still panic or run out of time or memory. The proofs start from an empty store, and take the store's
library on trust. Aligning a dump, filling its seams, saving it and reading it back are proved
separately. That each is handed the right dump, settings, version and window is only tested.

### Versions

It's proved that:
- A new version has its dump's samples inside its span, and its seam's at just the times that had no
  sample. Everywhere else, it has exactly the samples of the version before.
- No version is ever removed or changes its samples, and a series' versions are numbered with no gaps.
- No hub is removed or changes its period. No dump is removed, changes the hub or settings that it
  arrived with, or changes its bytes while it's waiting.
- Each batch of a sheet has exactly the version's samples for its stretch of time, and their times
  strictly increase.

Dividing a sheet into batches, writing its CSV and comparing versions are only tested. It's also only
tested that an earlier release's versions keep their spans and seams, and that a series with very many
versions or gaps can still be downloaded and compared.

### Aligning a dump

It's proved that:
- One correction brings all of an aligned dump's pulses within the tolerance, and that same correction
  moves its readings. It never gives a later hub time an earlier corrected time.
- Apart from its seam, a sensor gets a sample at just those multiples of `period_us` that have a
  reading, or are between two within `max_gap_us`. Its value is that reading's, or is between those two.
- Segments start and end as described above, and each has a line that fits all of its pulses. A dump
  of one segment is corrected by just the line that's fitted to them all.
- The pulses of such a dump are accepted if there are at least two, their reference times strictly
  increase, and any straight line fits them.
- No straight line fits the three pulses of a `pulse_misses` failure. They're given as the dump has
  them, and are from the first segment that no line fits.
- Once the checks before it have passed, a dump fails with `too_many_segments`, `clock_reversed`,
  `drift_too_large` or `reading_too_far` just when this page says so. The last names the first such
  reading, and the hub's two limits never change the correction.

Reading a dump's text is only tested, including that a record which was cut short is refused. So are
the limits on size, samples and quotas, that interpolation is linear, which of the three pulses is
named, the drifts and `segments` that are reported, and that each of several segments gets the line
that its pulses alone would.

### Seams

It's proved that filling a dump's seams keeps its spans and its own samples, and adds none without
`max_seam_us`. Each sample that's added is at a multiple of `period_us`, and lies between two readings
of that sensor, in both time and value. One is the dump's first, and the other is an earlier upload's
last. They're no further apart than `max_seam_us` or `max_gap_us`.

It's only tested that the earlier reading is the closest, and that its dump had the setting and hasn't
been overlapped. Finding the times to fill and counting the seam's samples are only tested too, though
a slip there couldn't replace a sample.

### Access

It's proved that:
- The check that gives access to a lab lets in its managers, its analysts only to read, its own keys
  where a route takes keys, and nobody else.
- No route can look inside a lab's stored hubs, dumps or series without passing that check. This
  doesn't cover the names of its hubs and sensors, or its list of members.
- No route makes, lists or revokes a lab's keys until the check has let its caller in as a manager.

It's only tested that each route makes the check for the right lab and action, and that an outsider's
replies to a fixed list of requests don't depend on what a lab has.

### The queue

Nothing about the queue's progress is proved. Tests show that a hub's uploads keep their order while
they wait, and that each accepted dump gets aligned once, through crashes, power losses and full disks.
They also count how many of one lab's largest dumps get ahead of another's small one. No test limits
how long that one takes, or has several labs send the largest dumps together.

### Checked on every change

The server refuses to save a change that would break any of these rules:
- A new version's samples are at multiples of its hub's period and inside its span or its seam, and
  none is missing from its count.
- A version is saved only along with its dump's success, and an aligned dump has each version that it
  lists. A finished dump never changes, and an aligned one keeps its file.
- A new dump has all of its bytes, and a lab's dumps are finished in the order that they were accepted.
- Only a manager changes a lab's hubs or its other members.

### The slow test

slow/long_series.stet reads a series of 1,000,000 versions. It takes about half an hour, so
`stet test --scripts` leaves it out. To run it:

    stet build && stet build slow/long_series.stet -o tmp/long_series
    DATA=$(mktemp -d) PROGRAM=$PWD/tmp/main PORT=8080 URL=http://127.0.0.1:8080 tmp/long_series
