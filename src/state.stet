// The stored data, and the rules that every change to it has to follow.
import json { Json }
import server/attachments
import server/private_rows { Private }
import server/saved_state { Tx }
import server/store
import ./alignment { ClockReport }
import ./failures { Failure }
import ./resample { Grid }
import ./samples { Sample, Span, Time }
import ./stored

pub type LabName = Text where not it.is_blank() and it.char_count() <= 80

pub data Lab { name: LabName, founder: Text }

pub data LabIndexes { founder: store.Index<Text> }

pub LabIndexes is store.Indexes<Text, Private<Lab>> {
  fn add_keys(edit self, _id: Text, lab: Private<Lab>) {
    @founder.add(lab.read_for_index(@founder).founder)
  }
}

pub type Role = manager | analyst
pub Role is Json

pub data SeatIndexes { member: store.Index<Text>, managed_lab: store.Index<Text> }

pub SeatIndexes is store.Indexes<(Text, Text), Role> {
  fn add_keys(edit self, key: (Text, Text), role: Role) {
    (lab, member) = key
    @member.add(member)
    if role == :manager { @managed_lab.add(lab) }
  }
}

// How a hub's dumps are aligned.
pub data Hub { grid: Grid, tolerance: Time }

pub data NewVersion { sensor: Text, version: Int, samples: Int }
pub NewVersion is Json

pub data Aligned { clock: ClockReport, versions: List<NewVersion> }
pub type Status = waiting | aligned(Aligned) | failed(Failure)

// `settings` are the hub's as they were when the dump arrived.
pub data Dump {
  hub: Text,
  settings: Hub,
  received_at: Moment,
  size: Int,
  file: attachments.File? = none,
  status: Status = :waiting,
} where file is not none or status is not :aligned(_)

pub data DumpIndexes { waiting_lab: store.Index<Text> }

pub DumpIndexes is store.Indexes<(Text, Text), Private<Dump>> {
  fn add_keys(edit self, key: (Text, Text), dump: Private<Dump>) {
    if dump.read_for_index(@waiting_lab).status is :waiting { @waiting_lab.add(key.0) }
  }
}

pub data SeriesId { lab: Text, hub: Text, sensor: Text }
pub SeriesId is Ordered

// A version is the one before it, with the samples in `span` replaced by those that `dump` made.
pub data Version { dump: Text, span: Span, sample_count: Int, created_at: Moment }

// What counts toward a lab's quotas. `raw_bytes` leaves out dumps that have failed.
pub data Usage { raw_bytes: Int = 0, samples: Int = 0 }

// A `Private` row's owner is its lab.
pub type State {
  pub labs: store.Table<Text, Private<Lab>, store.InMemory, LabIndexes> = store.Table(),
  // by lab and member
  seats: store.Table<(Text, Text), Role, store.InMemory, SeatIndexes> = store.Table(),
  // by lab and name
  pub hubs: store.Table<(Text, Text), Private<Hub>> = store.Table(),
  // by lab and id, which is the order that they arrived in
  pub dumps: store.Table<(Text, Text), Private<Dump>, store.OnDisk, DumpIndexes> = store.Table(),
  // the bytes of each waiting dump, by lab, id and position
  pub inbox: store.Table<(Text, Text, Int), Private<List<u8>>, store.OnDisk> = store.Table(),
  // the number of each series' latest version, by lab, hub and sensor
  pub latest: store.Table<(Text, Text, Text), Private<Int>, store.OnDisk> = store.Table(),
  // by series and number, from 1
  pub versions: store.Table<(SeriesId, Int), Private<Version>, store.OnDisk> = store.Table(),
  // the samples that each version's own dump made, by series, version and the block's first time
  pub blocks: store.Table<(SeriesId, Int, Int), Private<List<Sample>>, store.OnDisk> =
    store.Table(),
  // by lab
  pub usage: store.Table<Text, Usage> = store.Table(),
}

pub State is store.Tables

pub fn State.new() -> State { State {} }

pub const database = saved_state.Database<State>.new()

pub fn State.usage_of(self, lab: Str) -> Usage { @usage.get(lab) else Usage {} }

pub fn State.role_of(self, lab: Str, member: Str) -> Role? { @seats.get((lab, member)) }

pub fn State.set_role(edit self, lab: Str, member: Str, role: Role) {
  @seats.put((lab, member), role)
}

pub fn State.remove_member(edit self, lab: Str, member: Str) { @seats.remove((lab, member)) }

// Returns the labs that a member is in, with their role in each.
pub fn State.labs_of(self, member: Str, cursor: Str, limit: Int) -> store.Page<(Text, Role)> {
  @seats.all_with_key(it => it.member, member).page(cursor, limit, ((lab, _), role) => (lab, role))
}

pub fn State.seats_in(self, lab: Str) -> List<((Text, Text), Role)> {
  @seats.all().under(lab).to_list()
}

pub State is saved_state.Stored {
  keeps_members = true
  keeps_files = true
  keeps_jobs = true

  fn rules(before: State, after: State, edit tx: Tx) {
    // A new table won't compile until it's listed here.
    State { labs, seats, hubs, dumps, latest, versions, blocks, inbox, usage: _ } = after

    tx.guard_rule("a lab is never changed or removed", labs.all_old_rows(before.labs, _ => false))

    seats_by_manager = seats.all_changes(before.seats, ((lab, member), _, role) => {
      is_founding_or_leaving = member == tx.user_id and (not before.labs.has(lab) or role is none)
      is_founding_or_leaving or before.role_of(lab, tx.user_id) == :manager
    })

    tx.guard_rule("only a manager decides who is in a lab", seats_by_manager)

    has_manager = seats.all_changes(before.seats, ((lab, _), _, _) => {
      seats.count_by(it => it.managed_lab, lab) > 0
    })

    tx.guard_rule("a lab has a manager", has_manager, message: "A lab has to keep a manager.")

    is_small = seats.all_changes(before.seats, ((lab, _), _, _) => seats.count_under(lab) <= 1000)
    tx.guard_rule("a lab has at most 1,000 members", is_small, message: "The lab is full.")

    hubs_by_manager =
      hubs.all_changes(before.hubs, ((lab, _), _, _) => before.role_of(lab, tx.user_id) == :manager)
    tx.guard_rule("only a manager declares a hub", hubs_by_manager)

    // Every dump of a hub has to put its samples on the same grid.
    period_is_fixed = hubs.all_changes(before.hubs, (_, was, now) => {
      was is none or period_of(now) == period_of(was)
    })

    kept_period = tx.keeps_rule("a hub is never removed, and keeps its period", period_is_fixed)
    proved require kept_period

    // A version is read from its own rows and those of the versions before it. So these three rules
    // keep what it reads as the same forever.
    versions_are_fixed = versions.all_old_rows(before.versions, _ => false)
    kept_versions = tx.keeps_rule("a version is never changed or removed", versions_are_fixed)
    proved require kept_versions

    none_is_skipped = versions.all_changes(before.versions, ((series, number), _, _) => {
      number == 1 or (number > 1 and versions.has((series, number - 1)))
    })

    tx.guard_rule("versions are numbered from 1, with none skipped", none_is_skipped)

    latest_is_highest = latest.all_changes(before.latest, ((lab, hub, sensor), _, _) => {
      after.is_latest_highest(SeriesId { lab, hub, sensor })
    })
      and versions.all_changes(
        before.versions,
        ((series, _), _, _) => after.is_latest_highest(series),
      )

    tx.guard_rule("a series' latest number is its highest version", latest_is_highest)

    samples_are_fixed = blocks.all_changes(before.blocks, ((series, number, _), _, _) => {
      not before.versions.has((series, number)) and versions.has((series, number))
    })

    kept_samples =
      tx.keeps_rule("samples are only saved along with their version", samples_are_fixed)
    proved require kept_samples

    samples_fit = versions.all_changes(before.versions, ((series, number), _, row) => {
      row is some(version) and after.has_sound_samples(series, number, opened(version))
    })

    tx.guard_rule(
      "a version's samples are in order, on its hub's grid and in its span",
      samples_fit,
    )

    // A `Dump` that's aligned has its file, so these two keep each version's raw dump.
    finished_is_final = dumps.all_old_rows(before.dumps, row => opened(row).status is :waiting)

    tx.guard_rule("a dump that has been aligned or has failed never changes", finished_is_final)

    arrives_whole = dumps.all_changes(before.dumps, ((lab, id), was, now) => {
      was is not none
        or (now is some(row)
          and after.is_waiting(lab, id)
          and after.inbox_size(lab, id) == opened(row).size)
    })

    tx.guard_rule("a new dump is waiting, with all of its bytes", arrives_whole)

    stays_as_sent = dumps.all_changes(before.dumps, (_, was, now) => {
      sent = opened(was else return true)
      Dump { hub, settings, size, .. } = opened(now else return false)
      hub == sent.hub and settings == sent.settings and size == sent.size
    })

    kept_dumps =
      tx.keeps_rule("a dump is never removed, and keeps its hub and settings", stays_as_sent)
    proved require kept_dumps

    bytes_are_fixed = inbox.all_changes(before.inbox, ((lab, id, _), _, now) => {
      if now is none {
        not after.is_waiting(lab, id)
      } else {
        not before.dumps.has((lab, id)) and after.is_waiting(lab, id)
      }
    })

    kept_bytes = tx.keeps_rule("a dump's bytes don't change while it's waiting", bytes_are_fixed)
    proved require kept_bytes

    // So a lab's finished dumps all come before its waiting ones, and only the oldest is finished.
    is_in_turn = dumps.all_changes(before.dumps, ((lab, id), was, _) => {
      in_lab = before.dumps.all().under(lab)
      if was is none { return in_lab.after((lab, id)).limit(1).keys().is_empty() }
      (_, previous) = in_lab.before((lab, id)).reversed().limit(1).keys().first() else return true
      after.is_waiting(lab, id) or not before.is_waiting(lab, previous)
    })

    tx.guard_rule(
      "a lab's dumps join the end of its line, and are finished in that order",
      is_in_turn,
    )

    dump_was_aligned = versions.all_changes(before.versions, ((series, _), _, row) => {
      reader = private_rows.read_as(series.lab)
      key = (series.lab[..], (row?.read(reader) else return false).dump[..])
      before.dumps.get(key)?.read(reader)?.status is some(:waiting)
        and dumps.get(key)?.read(reader)?.status is some(:aligned(_))
    })

    tx.guard_rule("a version is saved by the change that aligns its dump", dump_was_aligned)

    // These never run. They're proved for every route and job, and are what a download relies on.
    if not tx.skips_proof {
      proof stored.adding_versions_changes_none(before, after)
      proved require if stored.is_sound(before) { stored.is_sound(after) }
      proved require if stored.is_sound(before) { stored.reads_the_same(before, after) }
    }
  }
}

// The rules look inside every lab's rows. main.stet's claim keeps other code from calling this.
fn opened<T>(row: Private<T>) -> read T {
  row.read(private_rows.read_as(row.owner)) else panic("a row's owner can read it")
}

fn period_of(hub: Private<Hub>?) -> Int? { opened(try hub).grid.period }

fn State.is_waiting(self, lab: Str, id: Str) -> Bool {
  @dumps.get((lab, id)) is some(row) and opened(row).status is :waiting
}

fn State.inbox_size(self, lab: Str, id: Str) -> Int {
  var size = 0
  for row in @inbox.all().under((lab, id)) {
    part = row.value()
    size += opened(part).size
  }

  size
}

// No version is skipped, so one that has none after it is the highest.
fn State.is_latest_highest(self, series: SeriesId) -> Bool {
  number = opened(@latest.get((series.lab, series.hub, series.sensor)) else return false)
  @versions.has((series, number)) and not @versions.has((series, number + 1))
}

// Readers find a block by its key, so that has to be the time of its first sample.
fn State.has_sound_samples(self, series: SeriesId, number: Int, version: Version) -> Bool {
  period = period_of(@hubs.get((series.lab, series.hub))) else return false
  var earliest = Int(version.span.first), count = 0
  for row in @blocks.all().under((series, number)) {
    stored = row.value()
    block = opened(stored)
    if block.first()?.time != row.key().2 { return false }
    for sample in block {
      if not (earliest <= sample.time <= version.span.last and sample.time % period == 0) {
        return false
      }

      earliest = sample.time + 1
    }

    count += block.size
  }

  count == version.sample_count
}
