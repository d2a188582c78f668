// Aligns waiting dumps in the background.
//
// A lab has one job while any of its dumps is waiting, and none otherwise. The job aligns the lab's
// oldest dump, and the change that saves the result adds the next job. So a lab's versions follow
// the order of its uploads, and its backlog never takes more than one worker.
import cores
import error
import json { Json }
import tasks
import server/blobs
import server/jobs
import server/private_rows { Private }
import server/saved_state { Tx }
import server/store
import ./access { Viewer }
import ./alignment { Alignment }
import ./failures { Failure }
import ./history
import ./state { Aligned, Dump, NewVersion, State, Status, database }

// The waits between tries double up to ten minutes, so these take about two hours.
const max_tries = 20

// A tiny dump can make millions of samples, so the quota on raw bytes doesn't limit these.
const max_samples_per_lab = 20_000_000_000

data DumpId { lab: Text, id: Text }
DumpId is Json { is_saved = true }

data Alignments {}

Alignments is jobs.Queue {
  name = "alignments"
  Value = DumpId
}

type Outcome = aligned(Frozen<Alignment>) | failed(Failure)

// Saves a new dump, and returns its id.
pub fn enqueue(edit state: State, edit tx: Tx, lab: Str, take dump: Dump) -> Text {
  id = tx.new_id()
  if oldest_waiting(state, lab) is none { Alignments {}.add(edit tx, lab, DumpId { lab, id }) }
  state.dumps.insert((lab, id), Private(lab, dump))
  id
}

fn oldest_waiting(state: State, lab: Str) -> Text? {
  (_, id) = try state.dumps.all_with_key(it => it.waiting_lab, lab).limit(1).keys().first()
  id
}

// Runs until the server stops.
pub fn run(workers: Int) {
  options = jobs.Options {
    max_concurrent: workers,
    // A job that was given up would strand the rest of its lab's dumps, so `align` gives up
    // instead.
    give_up: :not_ever,
    try_timeout: 5m,
    limits: tasks.Limits { cpu: :total(1m) },
  }

  Alignments {}.run(database, :exact, align, save, options)
}

fn align(job: jobs.Job<DumpId>) -> Outcome {
  if job.earlier_tries >= max_tries { return :failed(Failure { reason: :server_fault }) }

  viewer = access.viewer_for_worker(job.value.lab)
  dump = store.read_state(database.state(), state => find(state, viewer, job.value.id))
  file = dump.file else panic("a waiting dump has its file")
  var contents = List<u8>()
  blobs.read(
    database.upload_folder(),
    file.blob,
    0,
    file.blob.size,
    chunk => contents.extend(chunk),
  )

  aligned = cores.compute(
    () => Frozen.of(alignment.align(contents, dump.settings.grid, dump.settings.tolerance))
  ) catch failure {
    return :failed(failure)
  }

  :aligned(aligned else fail error.unavailable("the alignment was cut short"))
}

fn find(state: State, viewer: Viewer, id: Str) -> Dump {
  viewer.open(state.dumps.get((viewer.lab(), id)) else panic("a dump is never removed"))
}

// A dump's status and all of its versions are saved in this one change, which also ends its job.
fn save(edit state: State, edit tx: Tx, job: DumpId, outcome: Outcome) {
  viewer = access.viewer_for_worker(job.lab)
  dump = find(state, viewer, job.id)
  status: Status = match outcome {
    :aligned(result) => add_versions(edit state, viewer, dump.hub, job.id, result, tx.now)
    :failed(failure) => :failed(failure)
  }

  // No version refers to a failed dump, so its file is freed, unless the fault was the server's.
  is_refused = status is :failed(failure) and failure.reason != :server_fault
  file = if is_refused { none } else { dump.file }
  state.dumps.put((job.lab, job.id), Private(job.lab, Dump { ..dump, status, file }))

  if oldest_waiting(state, job.lab) is some(id) {
    Alignments {}.add(edit tx, job.lab, DumpId { lab: job.lab, id })
  }
}

fn add_versions(
  edit state: State,
  viewer: Viewer,
  hub: Str,
  dump: Str,
  result: Alignment,
  now: Moment,
) -> Status {
  total =
    (state.sample_totals.get(viewer.lab()) else 0) + result.tracks.sum(track => track.samples.size)
  if total > max_samples_per_lab { return :failed(Failure { reason: :over_quota }) }
  state.sample_totals.put(viewer.lab(), total)

  var versions = List<NewVersion>()
  for track in result.tracks {
    invariant history.only_adds_versions(old state, state)

    version = history.add_version(edit state, viewer, hub, track, dump, now)
    versions.push(NewVersion { sensor: track.sensor, version, samples: track.samples.size })
  }

  :aligned(Aligned { clock: result.clock, versions })
}
