# Notes

## Open questions
- **What does a dump look like?** The spec gives no format, so README.md defines a plain text one.
  Real hubs may need a converter. It has no end mark, so a file that was cut short before it was
  sent is accepted, even if its last value of 21.5 has become 2. Should it have one?
- **Is drift a straight line?** It's taken to be one line for each dump. A clock that changes its
  rate within a dump by more than the tolerance allows fails, and has to be sent in shorter dumps.
- **Which pulse "misses" when no line fits them all?** That depends on the line. If leaving out one
  pulse lets all the others fit, it's that one, or of several such, the one whose absence leaves the
  closest fit. Otherwise it's the first that can't be fitted together with those before it. That can
  be a good pulse: it's always the third in a dump of three, and it's the third if the first and the
  sixth are both wrong. Should a failure also list the pulses that it conflicts with?
- **Should an unlikely dump be refused?** Any two pulses fit a line, so one wrong digit can stretch a
  dump tenfold. One reading with a far-off time stretches its span too. Either is aligned, and the
  new version loses the good samples in that span, though earlier versions keep them. A hub could
  declare a largest drift, and a gap over `max_gap_us` could leave the earlier samples alone.
- **How long may other labs delay a dump?** The spec says not at all, but labs share one store, and
  a dump is saved in one change. On four cores, a small dump that takes 0.02 s alone took up to 2 s
  beside one lab's backlog of the largest dumps, and up to 18 s beside eight labs'. Doing better
  means saving a dump in parts, or giving each lab its own store.
- **Who may start a lab?** Anyone who can reach the service may sign up and start 20. An 85-byte dump
  can make 32 MB of samples, so a stranger can fill the disk, or hold up every lab's dumps for 10 s.
  Should it take an invitation?
- **Should a dump that fails with `server_fault` be kept?** Its bytes are dropped like any failed
  dump's, though the lab did nothing wrong. It could instead wait, and hold up the lab's later dumps.

## Rules that must always hold
1. A re-upload changes none of my samples outside the span that it covers.
2. A version that I could read once always reads the same, and its raw dump is kept.
3. Times in a series strictly increase, so none appears twice.
4. Either every sync pulse ends up within my tolerance, or I'm told the first that misses and no
   version is written. No straight line fits the three pulses that the failure gives me.
5. A dump that was accepted is processed exactly once, in the order I sent it, even after a crash.
6. Another lab's backlog doesn't hold up my dump.
7. Nobody outside my lab can see or change its data.
8. An aligned dump is within every limit that its hub had when it arrived, and a refused one makes
   no version. The limits change nothing about a dump that's within them.
9. Part of a record is never taken for a whole one.

## Other rules
- A series is one sensor of one hub. Two hubs' sensors of the same name are separate series.
- A dump's span is worked out for each sensor, from its first reading to its last. Everything in that
  span is replaced, so a gap in a re-upload removes the earlier samples there.
- Every sensor in an aligned dump gets a new version, even if no sample changed.
- No sample is made between the last reading of one dump and the first of the next.
- Readings before the first pulse or after the last are corrected by the same line, as far out as
  the hub's `max_extrapolation_us` allows.
- Of a sensor's readings that land on the same microsecond, the last is used.
- One bad line fails the whole dump. So do pulses whose best line doesn't run forward. A pulse whose
  reference time stands still or goes back is accepted if it's within the tolerance.
- A dump is aligned with the settings that its hub had when it arrived. A hub's period never changes.
- An upload counts as sent once the server has read its last byte. Different hubs' uploads that are
  under way together may be accepted in either order, which changes no series.
- A lab's dumps are aligned one at a time, in the order that they were accepted. Labs take turns
  for the workers. They do share one store, so while a lab sends the largest dumps without a pause,
  everyone's writes can be held up for a second or two, however many of them it sends. Each further
  lab that does so adds to that.
- While a lab has a dump waiting, its uploads of over 1 MiB are slowed to about 64 MiB a second.
- A failed dump's bytes aren't kept, so a collector should keep its copy until the dump is aligned.
- If the server keeps failing on a dump for about two hours, that dump fails with `server_fault`, and
  the lab's later ones go on. A full disk only delays it.
- Nothing can be deleted but a membership or a key. A lab may have 1,000,000 dumps, 256 GiB of raw
  dumps, 20 billion samples, 10,000 hubs, 1,000 members and 100 keys. A person may start 20 labs, and
  download 8 sheets at once.
- A manager may add anyone who has an account, without asking them. A lab always keeps a manager.
- A key works until it's revoked, even if the manager who made it leaves.
