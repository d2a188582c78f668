// The routes for uploading dumps, and for following what becomes of them.
import error
import json { Json }
import tasks
import server/attachments
import server/http { Request, SignedIn }
import server/slots
import server/verbs { Verbs }
import ./access { Viewer }
import ./alignment { ClockReport }
import ./failures { ConflictingPulse, Failure, MissedPulse }
import ./paging { Listing, Paging }
import ./samples { Name }
import ./state { Aligned, Dump, NewVersion, State, database }
import ./turns
import ./worker

const max_dump_bytes = 32 << 20
const max_wait = 4m

// Every lab's changes wait in one line for the store. A lab may have this many bytes of uploads in
// that line, or one larger dump, and the rest wait outside it.
const max_bytes_in_line = 1 << 20

// While its lab has a backlog, a larger dump first lets others go ahead for this long. That admits
// large dumps about as fast as they're aligned. Any faster, and the store falls behind for
// everyone.
const rest_per_mib = 16ms

pub fn add_routes(edit router: http.Router<Text>) {
  router.with(access.open_to_collectors, group => {
    group.read("GET /labs/:lab/dumps/:dump", show)
    large = http.Options { max_body: max_dump_bytes, cpu: 2s, time_limit: 5m }
    group.with(large, uploads => uploads.write("POST /labs/:lab/hubs/:hub/dumps", upload))
  })

  router.read("GET /labs/:lab/dumps", list)
  router.stream("GET /labs/:lab/dumps/:dump/raw", download)
}

data FailureView is Json {
  code: Text,
  message: Text,
  line: Int?,
  pulse: MissedPulse?,
  conflicts_with: [ConflictingPulse; 2]?,
  drift_ppm: F64?,
}

data DumpView is Json {
  id: Text,
  hub: Text,
  received_at: Moment,
  tolerance_us: Int,
  status: Text = "waiting",
  clock: ClockReport? = none,
  versions: List<NewVersion>? = none,
  failure: FailureView? = none,
}

fn view(id: Str, dump: Dump) -> DumpView {
  received = DumpView {
    id,
    hub: dump.hub,
    received_at: dump.received_at,
    tolerance_us: dump.settings.tolerance,
  }

  match dump.status {
    :waiting => received
    :aligned(Aligned { clock, versions }) => DumpView {
      ..received,
      status: "aligned",
      clock,
      versions,
    }
    :failed(Failure { reason, line, pulse, conflicts_with, drift_ppm }) => {
      failure = FailureView {
        code: reason.name,
        message: reason.message,
        line,
        pulse,
        conflicts_with,
        drift_ppm,
      }

      DumpView { ..received, status: "failed", failure }
    }
  }
}

fn upload(
  caller: SignedIn<Text>,
  request: Request,
  lab: Str,
  hub: Name,
  body: http.Body,
) -> http.Response {
  // Only those who may upload get to wait for a turn, so that no stranger can take one.
  _ = access.viewer_or_collector(database.state(), database.members(), caller, lab, :upload)

  size = body.bytes.size
  reply = when_admitted(request, lab, hub, size, () => {
    database.write(request, caller, (state, tx) => {
      viewer = access.viewer_or_collector(state, tx.members, caller, lab, :upload)
      settings = viewer.open(error.found(state.hubs.get((lab, hub))))
      dump = Dump { hub, settings, received_at: tx.now, size }
      id = worker.enqueue(edit state, edit tx, viewer, dump, body.bytes)
      http.json_of(202, view(id, dump))
    })
  })

  reply else fail error.new(429, "the lab has too many uploads under way", code: "too_many")
}

// Calls `save` when it's an upload's turn, or returns none if that takes too long. A later dump
// replaces an earlier one's samples, so a hub's are saved one at a time, in the order they came.
fn when_admitted(
  request: Request,
  lab: Str,
  hub: Str,
  size: Size,
  save: fn() -> http.Response fails error.Error,
) -> http.Response? {
  deadline = Clock.monotonic() + max_wait
  try turns.run_in_turn("{lab}/{hub}", max_wait, () => {
    time_left = deadline - Clock.monotonic()
    slots.run_when_free_by_size("uploads of {lab}", size, max_bytes_in_line, time_left, () => {
      if size > max_bytes_in_line
          and database.read(request, state => worker.has_backlog(state, lab)) {
        _ = tasks.sleep(rest_per_mib * (size >> 20))
      }

      save()
    })
  })
}

fn find(state: State, viewer: Viewer, id: Str) -> Dump {
  viewer.open(error.found(state.dumps.get((viewer.lab(), id))))
}

fn show(caller: SignedIn<Text>, request: Request, lab: Str, dump: Str) -> DumpView {
  accounts = database.members()
  database.read(request, state => {
    viewer = access.viewer_or_collector(state, accounts, caller, lab, :read)
    view(dump, find(state, viewer, dump))
  })
}

// The newest come first.
fn list(caller: SignedIn<Text>, request: Request, lab: Str, wanted: Paging) -> Listing<DumpView> {
  database.read(request, state => {
    viewer = access.viewer_for(state, caller, lab, :read)
    rows = state.dumps.all().under(lab).reversed()
    paging.listing(
      rows.page(wanted.cursor, wanted.limit, ((_, id), dump) => view(id, viewer.open(dump)))
    )
  })
}

fn download(caller: SignedIn<Text>, edit out: http.Stream, request: Request, lab: Str, dump: Str) {
  found =
    database.read(request, state => find(state, access.viewer_for(state, caller, lab, :read), dump))
  file = found.file else fail error.not_found("a dump's bytes are only kept once it's aligned")
  attachments.send(request, database.upload_folder(), file, "text/plain", "{dump}.txt", edit out)
}
