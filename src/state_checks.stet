// The longer tests in `State.rules`. Each reads only the rows that a change edited, and those next
// to them.
part of state

// The rules look inside every lab's rows. main.stet's claim keeps other code from calling this.
fn opened<T>(row: Private<T>) -> read T {
  row.read(private_rows.read_as(row.owner)) else panic("a row's owner can read it")
}

fn period_of(hub: Private<Hub>?) -> Int? { opened(try hub).grid.period }

// ## Versions

fn skips_none(before: State, after: State) -> Bool {
  after.versions.all_changes(before.versions, ((series, number), _, _) => {
    number == 1 or (number > 1 and after.versions.has((series, number - 1)))
  })
}

fn tracks_latest(before: State, after: State) -> Bool {
  numbers_fit = after.latest.all_changes(before.latest, ((lab, hub, sensor), _, _) => {
    after.is_latest_highest(SeriesId { lab, hub, sensor })
  })

  numbers_fit and after.versions.all_changes(before.versions, ((series, _), _, _) => {
    after.is_latest_highest(series)
  })
}

// No version is skipped, so one that has none after it is the highest.
fn State.is_latest_highest(self, series: SeriesId) -> Bool {
  number = opened(@latest.get((series.lab, series.hub, series.sensor)) else return false)
  @versions.has((series, number)) and not @versions.has((series, number + 1))
}

// Readers find a block by its key, so that has to be the time of its first sample.
fn State.has_sound_samples(self, series: SeriesId, number: Int, version: Version) -> Bool {
  period = period_of(@hubs.get((series.lab, series.hub))) else return false
  var earliest = 0, count = 0
  for row in @blocks.all().under((series, number)) {
    saved = row.value()
    block = opened(saved)
    if block.first()?.time != row.key().2 { return false }
    for sample in block {
      is_covered = version.span.has(sample.time) or version.seam?.has(sample.time) == true
      if not (earliest <= sample.time and is_covered and sample.time % period == 0) { return false }

      earliest = sample.time + 1
    }

    count += block.size
  }

  count == version.sample_count
}

// ## Dumps

fn arrives_whole(before: State, after: State) -> Bool {
  after.dumps.all_changes(before.dumps, ((lab, id), was, now) => {
    if was is not none { return true }
    dump = opened(now else return false)
    dump.status is :waiting and after.inbox_size(lab, id) == dump.size
  })
}

fn stays_as_sent(before: State, after: State) -> Bool {
  after.dumps.all_changes(before.dumps, (_, was, now) => {
    sent = opened(was else return true)
    Dump { hub, settings, size, .. } = opened(now else return false)
    hub == sent.hub and settings == sent.settings and size == sent.size
  })
}

// Bytes are only added along with their dump, and only removed once it's finished.
fn keeps_bytes(before: State, after: State) -> Bool {
  after.inbox.all_changes(before.inbox, ((lab, id, _), _, now) => {
    if now is none { return not after.is_waiting(lab, id) }
    not before.dumps.has((lab, id)) and after.is_waiting(lab, id)
  })
}

// A new dump comes last, and one is only finished after the one before it. So a lab's finished
// dumps all come before its waiting ones, and the next to be finished is the oldest of those.
fn is_in_turn(before: State, after: State) -> Bool {
  after.dumps.all_changes(before.dumps, ((lab, id), was, _) => {
    in_lab = before.dumps.all().under(lab)
    if was is none { return in_lab.after((lab, id)).limit(1).keys().is_empty() }
    (_, previous) = in_lab.before((lab, id)).reversed().limit(1).keys().first() else return true
    after.is_waiting(lab, id) or not before.is_waiting(lab, previous)
  })
}

fn aligns_its_dump(before: State, after: State) -> Bool {
  after.versions.all_changes(before.versions, ((series, _), _, row) => {
    reader = private_rows.read_as(series.lab)
    key = (series.lab[..], (row?.read(reader) else return false).dump[..])
    before.dumps.get(key)?.read(reader)?.status is some(:waiting)
      and after.dumps.get(key)?.read(reader)?.status is some(:aligned(_))
  })
}

fn has_its_versions(before: State, after: State) -> Bool {
  after.dumps.all_changes(before.dumps, ((lab, id), _, now) => {
    dump = opened(now else return true)
    :aligned(aligned) = dump.status else return true
    aligned.versions.all(made => {
      series = SeriesId { lab, hub: dump.hub, sensor: made.sensor }
      after.versions.get((series, made.version)) is some(row) and opened(row).dump == id
    })
  })
}

fn State.is_waiting(self, lab: Str, id: Str) -> Bool {
  @dumps.get((lab, id)) is some(row) and opened(row).status is :waiting
}

fn State.inbox_size(self, lab: Str, id: Str) -> Int {
  var size = 0
  for row in @inbox.all().under((lab, id)) {
    part = row.value()
    size += opened(part).size
  }

  size
}
