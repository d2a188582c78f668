// Aligns waiting dumps in the background.
//
// A lab has one job while any of its dumps is waiting, and none otherwise. The job aligns the lab's
// oldest dump, and the change that saves the result adds the next job. So a lab's versions follow
// the order of its uploads, and its backlog never takes more than one worker.
import cores
import error
import json { Json }
import system
import tasks
import server/attachments
import server/jobs
import server/private_rows { Private }
import server/rules
import server/saved_state { Tx }
import server/store
import ./access { Viewer }
import ./alignment { Alignment }
import ./failures { Failure }
import ./history
import ./inbox
import ./seams
import ./state { Aligned, Dump, NewVersion, State, Status, Usage, database }
import ./stored

// The waits between tries double up to ten minutes, so these take about two hours.
const max_tries = 20

const max_dumps_per_lab = 1_000_000
const max_raw_bytes_per_lab = 256 << 30

// A tiny dump can make millions of samples, so the quota on raw bytes doesn't limit these.
const max_samples_per_lab = 20_000_000_000

// `enqueue` enforces the quotas, so that a dump that was accepted isn't refused later.
pub const file_quotas: attachments.Options = attachments.Options {
  max_bytes_per_owner: system.no_limit,
  max_files_per_owner: max_dumps_per_lab,
}

data DumpId { lab: Text, id: Text }
DumpId is Json { is_saved = true }

data Alignments {}

Alignments is jobs.Queue {
  name = "alignments"
  Value = DumpId
}

type Outcome = aligned(Frozen<Alignment>) | failed(Failure)

// Saves a new dump, and returns its id.
pub fn enqueue(
  edit state: State,
  edit tx: Tx,
  viewer: Viewer,
  take dump: Dump,
  contents: [u8],
) -> Text {
  (lab, id) = (viewer.lab(), tx.new_id())
  var usage = state.usage_of(lab)
  usage.raw_bytes += dump.size
  if usage.raw_bytes > max_raw_bytes_per_lab or state.dumps.count_under(lab) >= max_dumps_per_lab {
    fail error.forbidden("the lab has no room for this dump", code: "over_quota")
  }

  if not has_backlog(state, lab) { Alignments {}.add(edit tx, lab, DumpId { lab, id }) }
  state.usage.put(lab, usage)
  state.dumps.insert((lab, id), Private(lab, dump))
  inbox.add(edit state, viewer, id, contents)
  id
}

pub fn has_backlog(state: State, lab: Str) -> Bool { oldest_waiting(state, lab) is not none }

fn oldest_waiting(state: State, lab: Str) -> Text? {
  (_, id) = try state.dumps.all_with_key(it => it.waiting_lab, lab).limit(1).keys().first()
  id
}

// Runs until the server stops.
pub fn run(workers: Int) {
  options = jobs.Options {
    max_concurrent: workers,
    // A job that was given up would strand the rest of its lab's dumps, so `process` gives up
    // instead.
    give_up: :not_ever,
    try_timeout: 5m,
    limits: tasks.Limits { cpu: :total(1m) },
  }

  Alignments {}.run(database, :exact, process, save, options)
}

fn process(job: jobs.Job<DumpId>) -> Outcome {
  if job.earlier_tries >= max_tries { return :failed(Failure { reason: :server_fault }) }

  (viewer, id) = (access.viewer_for_worker(job.value.lab), job.value.id)
  (dump, contents) = load(viewer, id)
  result = align(viewer, dump, contents) catch Failure(failure) { return :failed(failure) }
  if dump.file is none { keep_file(viewer, id, contents) }
  :aligned(result)
}

fn load(viewer: Viewer, id: Str) -> (Dump, Frozen<List<u8>>) {
  store.read_state(database.state(), state => {
    (find(state, viewer, id), Frozen.of(inbox.contents_of(state, viewer, id)))
  })
}

fn align(viewer: Viewer, dump: Dump, contents: Frozen<List<u8>>) -> Frozen<Alignment> {
  computed = cores.compute(() => Frozen.of(alignment.align(contents, dump.settings)))
  aligned = computed else fail error.unavailable("the alignment was cut short")

  // Only this job adds to the lab's series, so they'll be the same when its result is saved.
  store.read_state(database.state(), state => seams.fill(state, viewer, dump, aligned))
}

fn keep_file(viewer: Viewer, id: Str, contents: [u8]) {
  lab = viewer.lab()
  attachments.create_many(
    rules.no_caller(),
    lab,
    database.upload_folder(),
    [contents],
    database,
    (state, _, files) => {
      state.dumps.put((lab, id), Private(lab, Dump { ..find(state, viewer, id), file: files[0] }))
    },
  ) catch error.Error { status: 507, .. } {
    // A full disk is no reason to give up on a dump, however long it lasts.
    fail jobs.again_in(1m)
  }
}

fn find(state: State, viewer: Viewer, id: Str) -> Dump {
  viewer.open(state.dumps.get((viewer.lab(), id)) else panic("a dump is never removed"))
}

// A dump's status and all of its versions are saved in this one change, which also ends its job.
fn save(edit state: State, edit tx: Tx, job: DumpId, outcome: Outcome) {
  viewer = access.viewer_for_worker(job.lab)
  dump = find(state, viewer, job.id)
  status: Status = match outcome {
    :aligned(result) => add_versions(edit state, viewer, job.id, dump, result, tx.now)
    :failed(failure) => :failed(failure)
  }

  var finished = Dump { ..dump, status }
  if status is :failed(_) {
    // No version refers to a failed dump, so its bytes aren't kept.
    finished.file = none
    usage = state.usage_of(job.lab)
    state.usage.put(job.lab, Usage { ..usage, raw_bytes: usage.raw_bytes - dump.size })
  }

  state.dumps.put((job.lab, job.id), Private(job.lab, finished))
  inbox.remove(edit state, viewer, job.id)
  if oldest_waiting(state, job.lab) is some(id) {
    Alignments {}.add(edit tx, job.lab, DumpId { lab: job.lab, id })
  }
}

// Adds a version for each of the dump's sensors, unless the lab has no room for their samples.
pub fn add_versions(
  edit state: State,
  viewer: Viewer,
  id: Str,
  dump: Dump,
  result: Alignment,
  now: Moment,
) -> Status {
  var usage = state.usage_of(viewer.lab())
  usage.samples += result.sample_count()
  if usage.samples > max_samples_per_lab { return :failed(Failure { reason: :over_quota }) }
  state.usage.put(viewer.lab(), usage)

  var versions = List<NewVersion>()
  for track in result.tracks {
    invariant stored.only_adds_versions(old state, state)
    invariant if stored.is_sound(old state) { stored.is_sound(state) }

    version = history.add_version(edit state, viewer, id, dump, track, now)
    versions.push(NewVersion { sensor: track.sensor, version, samples: track.samples.size })
  }

  :aligned(Aligned { clock: result.clock, versions })
}
