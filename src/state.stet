// The stored data, and the rules that every change to it has to follow.
part state_checks

import json { Json }
import server/attachments
import server/private_rows { Private }
import server/saved_state { Tx }
import server/store
import ./alignment { ClockReport, Limits }
import ./failures { Failure }
import ./resample { Grid, Interval }
import ./samples { Cover, Holes, Sample, Span, Time, Value }
import ./stored

pub type LabName = Text where not it.is_blank() and it.char_count() <= 80

pub data Lab { name: LabName, founder: Text }

pub data LabIndexes { founder: store.Index<Text> }

pub LabIndexes is store.Indexes<Text, Private<Lab>> {
  fn add_keys(edit self, _id: Text, lab: Private<Lab>) {
    @founder.add(lab.read_for_index(@founder).founder)
  }
}

pub type Role = manager | analyst
pub Role is Json

pub data SeatIndexes { member: store.Index<Text>, managed_lab: store.Index<Text> }

pub SeatIndexes is store.Indexes<(Text, Text), Role> {
  fn add_keys(edit self, key: (Text, Text), role: Role) {
    (lab, member) = key
    @member.add(member)
    if role == :manager { @managed_lab.add(lab) }
  }
}

// How a hub's dumps are aligned.
pub data Hub {
  grid: Grid,
  tolerance: Time,
  limits: Limits = Limits {},
  segment_length: Interval? = none,
  max_seam: Interval? = none,
}

// A seam is only filled if the dumps at both of its ends arrived while this was true.
pub fn Hub.has_seams(self) -> Bool { @max_seam is not none }

// Whether two readings are close enough to fill the seam between them.
pub fn Hub.allows_seam(self, start: Sample, end: Sample) -> Bool {
  @max_seam is some(limit) and end.time - start.time <= limit and @grid.allows_gap(start, end)
}

pub data NewVersion { sensor: Text, version: Int, samples: Int }
pub NewVersion is Json

pub data Aligned { clock: ClockReport, versions: List<NewVersion> }
pub type Status = waiting | aligned(Aligned) | failed(Failure)

// `settings` are the hub's as they were when the dump arrived.
pub data Dump {
  hub: Text,
  settings: Hub,
  received_at: Moment,
  size: Int,
  file: attachments.File? = none,
  status: Status = :waiting,
} where file is not none or status is not :aligned(_)

pub data DumpIndexes { waiting_lab: store.Index<Text> }

pub DumpIndexes is store.Indexes<(Text, Text), Private<Dump>> {
  fn add_keys(edit self, key: (Text, Text), dump: Private<Dump>) {
    if dump.read_for_index(@waiting_lab).status is :waiting { @waiting_lab.add(key.0) }
  }
}

pub data SeriesId { lab: Text, hub: Text, sensor: Text }
pub SeriesId is Ordered

// A version is the one before it, with the samples that `dump` made. They replace those in `span`,
// and in `seam` they fill the times that had none. `last_value` is that of the reading at the
// span's end. It's only kept if the dump arrived with a `max_seam`, so that a later dump's seam may
// be filled from it.
pub data Version {
  dump: Text,
  span: Span,
  sample_count: Int,
  created_at: Moment,
  seam: Span? = none,
  last_value: Value? = none,
}

pub fn Version.cover(self, number: Int) -> Cover {
  Cover { version: number, span: @span, seam: @seam }
}

pub Version is store.Row {
  version = 2

  fn upgrade(take old: VersionV1) -> Version {
    VersionV1 { dump, span, sample_count, created_at, holes, last_value } = take old
    seam = holes.last().map(hole => Span { first: holes[0].first, last: hole.last })
    Version { dump, span, sample_count, created_at, seam, last_value }
  }
}

// Earlier releases listed each hole that a seam filled.
data VersionV1 {
  dump: Text,
  span: Span,
  sample_count: Int,
  created_at: Moment,
  holes: Holes = [],
  last_value: Value? = none,
}

pub VersionV1 is store.Row

// Powers of 16. A version's scale is the first that's as long as all that it covers, so it reaches
// back no further than that from its last reading.
pub const scales = List.filled_by(14, i => 16 << (4 * i))

// By series, scale and the time of the last reading. With this, version_search.stet finds the
// versions near a seam without reading the rest.
pub data VersionIndexes { end: store.Index<(SeriesId, Int, Int)> }

pub VersionIndexes is store.Indexes<(SeriesId, Int), Private<Version>> {
  fn add_keys(edit self, key: (SeriesId, Int), version: Private<Version>) {
    Version { span, seam, .. } = version.read_for_index(@end)
    length = span.last - (seam else span).first
    @end.add((key.0, scales[scales.partition_point(scale => scale < length)], span.last))
  }
}

// What counts toward a lab's quotas. `raw_bytes` leaves out dumps that have failed.
pub data Usage { raw_bytes: Int = 0, samples: Int = 0 }

// A `Private` row's owner is its lab.
pub type State {
  pub labs: store.Table<Text, Private<Lab>, store.InMemory, LabIndexes> = store.Table(),
  // by lab and member
  seats: store.Table<(Text, Text), Role, store.InMemory, SeatIndexes> = store.Table(),
  // by lab and name
  pub hubs: store.Table<(Text, Text), Private<Hub>> = store.Table(),
  // by lab and id, which is the order that they arrived in
  pub dumps: store.Table<(Text, Text), Private<Dump>, store.OnDisk, DumpIndexes> = store.Table(),
  // the bytes of each waiting dump, by lab, id and position
  pub inbox: store.Table<(Text, Text, Int), Private<List<u8>>, store.OnDisk> = store.Table(),
  // the number of each series' latest version, by lab, hub and sensor
  pub latest: store.Table<(Text, Text, Text), Private<Int>, store.OnDisk> = store.Table(),
  // by series and number, from 1
  pub versions: store.Table<(SeriesId, Int), Private<Version>, store.OnDisk, VersionIndexes> =
    store.Table(),
  // the samples that each version's own dump made, by series, version and the block's first time
  pub blocks: store.Table<(SeriesId, Int, Int), Private<List<Sample>>, store.OnDisk> =
    store.Table(),
  // by lab
  pub usage: store.Table<Text, Usage> = store.Table(),
}

pub State is store.Tables

pub fn State.new() -> State { State {} }

pub const database = saved_state.Database<State>.new()

pub fn State.usage_of(self, lab: Str) -> Usage { @usage.get(lab) else Usage {} }

pub fn State.role_of(self, lab: Str, member: Str) -> Role? { @seats.get((lab, member)) }

pub fn State.set_role(edit self, lab: Str, member: Str, role: Role) {
  @seats.put((lab, member), role)
}

pub fn State.remove_member(edit self, lab: Str, member: Str) { @seats.remove((lab, member)) }

// Returns the labs that a member is in, with their role in each.
pub fn State.labs_of(self, member: Str, cursor: Str, limit: Int) -> store.Page<(Text, Role)> {
  @seats.all_with_key(it => it.member, member).page(cursor, limit, ((lab, _), role) => (lab, role))
}

pub fn State.seats_in(self, lab: Str) -> List<((Text, Text), Role)> {
  @seats.all().under(lab).to_list()
}

pub State is saved_state.Stored {
  keeps_members = true
  keeps_files = true
  keeps_jobs = true

  fn rules(before: State, after: State, edit tx: Tx) {
    // A new table won't compile until it's listed here.
    State { labs, seats, hubs, dumps, latest: _, versions, blocks, inbox: _, usage: _ } = after

    tx.guard_rule("a lab is never changed or removed", labs.all_old_rows(before.labs, _ => false))

    seats_by_manager = seats.all_changes(before.seats, ((lab, member), _, role) => {
      is_founding_or_leaving = member == tx.user_id and (not before.labs.has(lab) or role is none)
      is_founding_or_leaving or before.role_of(lab, tx.user_id) == :manager
    })

    tx.guard_rule("only a manager decides who is in a lab", seats_by_manager)

    has_manager = seats.all_changes(before.seats, ((lab, _), _, _) => {
      seats.count_by(it => it.managed_lab, lab) > 0
    })

    tx.guard_rule("a lab has a manager", has_manager, message: "A lab has to keep a manager.")

    is_small = seats.all_changes(before.seats, ((lab, _), _, _) => seats.count_under(lab) <= 1000)
    tx.guard_rule("a lab has at most 1,000 members", is_small, message: "The lab is full.")

    hubs_by_manager =
      hubs.all_changes(before.hubs, ((lab, _), _, _) => before.role_of(lab, tx.user_id) == :manager)
    tx.guard_rule("only a manager declares a hub", hubs_by_manager)

    // Every dump of a hub has to put its samples on the same grid.
    period_is_fixed = hubs.all_changes(before.hubs, (_, was, now) => {
      was is none or period_of(now) == period_of(was)
    })

    kept_period = tx.keeps_rule("a hub is never removed, and keeps its period", period_is_fixed)
    proved require kept_period

    // A version is read from its own rows and those of the versions before it, so none may change.
    versions_are_fixed = versions.all_old_rows(before.versions, _ => false)
    kept_versions = tx.keeps_rule("a version is never changed or removed", versions_are_fixed)
    proved require kept_versions

    tx.guard_rule("versions are numbered from 1, with none skipped", skips_none(before, after))
    tx.guard_rule("a series' latest number is its highest version", tracks_latest(before, after))

    samples_are_fixed = blocks.all_changes(before.blocks, ((series, number, _), _, _) => {
      not before.versions.has((series, number)) and versions.has((series, number))
    })

    kept_samples =
      tx.keeps_rule("samples are only saved along with their version", samples_are_fixed)
    proved require kept_samples

    samples_fit = versions.all_changes(before.versions, ((series, number), _, row) => {
      row is some(version) and after.has_sound_samples(series, number, opened(version))
    })

    tx.guard_rule(
      "a version's samples are in order, on its hub's grid and in its span or seam",
      samples_fit,
    )

    // A `Dump` that's aligned has its file, so this keeps each version's raw dump.
    finished_is_final = dumps.all_old_rows(before.dumps, row => opened(row).status is :waiting)
    tx.guard_rule("a dump that has been aligned or has failed never changes", finished_is_final)
    tx.guard_rule("a new dump is waiting, with all of its bytes", arrives_whole(before, after))

    kept_dumps = tx.keeps_rule(
      "a dump is never removed, and keeps its hub and settings",
      stays_as_sent(before, after),
    )
    proved require kept_dumps

    kept_bytes =
      tx.keeps_rule("a dump's bytes don't change while it's waiting", keeps_bytes(before, after))
    proved require kept_bytes

    tx.guard_rule(
      "a lab's dumps join the end of its line, and are finished in that order",
      is_in_turn(before, after),
    )
    tx.guard_rule(
      "a version is saved by the change that aligns its dump",
      aligns_its_dump(before, after),
    )

    tx.guard_rule(
      "an aligned dump has made each version that it lists",
      has_its_versions(before, after),
    )

    // These never run. They're proved for every route and job, and are what a download relies on.
    if not tx.skips_proof {
      proof stored.adding_versions_changes_none(before, after)
      proved require if stored.is_sound(before) { stored.is_sound(after) }
      proved require if stored.is_sound(before) { stored.reads_the_same(before, after) }
    }
  }
}
