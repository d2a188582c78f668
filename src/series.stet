// The routes for reading aligned series and their versions.
import csv
import error
import json { Json }
import server/http { Request, SignedIn }
import server/sheets
import server/slots
import server/verbs { Verbs }
import ./access
import ./comparison { Comparison, PageLimits }
import ./paging { Listing, Paging }
import ./samples { Name, Sample, Span, Time, max_time }
import ./state { SeriesId, Version, database }
import ./version_reader { Walk }

const downloads = slots.Limit { name: "sheets", max_per_key: 8 }

pub fn add_routes(edit router: http.Router<Text>) {
  router.read("GET /labs/:lab/series", list)
  router.read("GET /labs/:lab/series/:hub/:sensor/versions", list_versions)
  router.read("GET /labs/:lab/series/:hub/:sensor/compare", compare)

  // A stream's CPU time only starts again when it sends something, and a sheet may have to look
  // through a million versions for its next sample.
  router.with(http.Options { time_limit: 6h, cpu: 1m }, group => {
    group.stream("GET /labs/:lab/series/:hub/:sensor/versions/:version/sheet", send_sheet)
  })
}

data SeriesView is Json { hub: Text, sensor: Text, latest_version: Int }

fn list(caller: SignedIn<Text>, request: Request, lab: Str, wanted: Paging) -> Listing<SeriesView> {
  database.read(request, state => {
    viewer = access.viewer_for(state, caller, lab, :read)
    page = state.latest.all()
      .under(lab)
      .page(wanted.cursor, wanted.limit, ((_, hub, sensor), latest) => {
        SeriesView { hub, sensor, latest_version: viewer.open(latest) }
      })

    paging.listing(page)
  })
}

data VersionView is Json {
  version: Int,
  dump: Text,
  created_at: Moment,
  from_us: Int,
  to_us: Int,
  samples: Int,
}

fn version_view(number: Int, version: Version) -> VersionView {
  Version { dump, span, sample_count, created_at, .. } = version
  VersionView {
    version: number,
    dump,
    created_at,
    from_us: span.first,
    to_us: span.last,
    samples: sample_count,
  }
}

// The newest come first.
fn list_versions(
  caller: SignedIn<Text>,
  request: Request,
  lab: Str,
  hub: Name,
  sensor: Name,
  wanted: Paging,
) -> Listing<VersionView> {
  database.read(request, state => {
    viewer = access.viewer_for(state, caller, lab, :read)
    if not state.latest.has((lab, hub, sensor)) { fail error.not_found() }

    rows = state.versions.all().under(SeriesId { lab, hub, sensor }).reversed()
    page = rows.page(wanted.cursor, wanted.limit, ((_, number), version) => {
      version_view(number, viewer.open(version))
    })

    paging.listing(page)
  })
}

data Window is http.Query { from_us: Time = 0, to_us: Time = max_time }

fn Window.span(self) -> Span {
  if @from_us > @to_us {
    fail error.bad_request("from_us is after to_us", code: "bad_window")
  }

  Span { first: @from_us, last: @to_us }
}

fn send_sheet(
  caller: SignedIn<Text>,
  edit out: http.Stream,
  request: Request,
  lab: Str,
  hub: Name,
  sensor: Name,
  version: Int,
  window: Window,
) {
  (series, span) = (SeriesId { lab, hub, sensor }, window.span())
  walk = database.read(request, state => {
    Walk(state, access.viewer_for(state, caller, lab, :read), series, version, span)
  })

  // `sheets.send` would write the whole sheet to a file first, which is too much for a year of
  // dumps.
  head = sheets.download("{hub}-{sensor}-v{version}.csv", csv.Writer.for_programs(','))
  sent = slots.try_run(downloads, caller.id, () => out.send_with(head, to => {
    var sheet = csv.Writer.for_programs(',')
    sheet.write_row(["time_us", "value"])
    read_in_batches(caller, request, lab, walk, batch => {
      for sample in batch { sheet.write_row(["{sample.time}", "{sample.value}"]) }
      to.add(sheet.take_text())
    })
  }))

  if sent is none {
    fail error.new(429, "you have too many downloads under way", code: "too_many")
  }
}

// Other requests go on during each step, and the caller's access is checked again for each batch.
fn read_in_batches(
  caller: SignedIn<Text>,
  request: Request,
  lab: Str,
  walk: Walk,
  visit: fn([Sample]) fails error.Error,
) {
  walk.each_batch(
    stretch => request.compute(() => walk.lay_out(stretch)),
    (layout, rest) => database.read(request, state => {
      walk.read_batch(state, access.viewer_for(state, caller, lab, :read), layout, rest)
    }),
    visit,
  )
}

type DifferenceLimit = Int where 1 <= it <= 100_000
data Versions is http.Query { before: Int, after: Int, limit: DifferenceLimit = 1000 }

fn compare(
  caller: SignedIn<Text>,
  request: Request,
  lab: Str,
  hub: Name,
  sensor: Name,
  wanted: Versions,
  window: Window,
) -> Comparison {
  (series, span) = (SeriesId { lab, hub, sensor }, window.span())
  limits = PageLimits { differences: wanted.limit }
  database.read(request, state => {
    viewer = access.viewer_for(state, caller, lab, :read)
    comparison.compare(state, viewer, series, wanted.before, wanted.after, span, limits)
  })
}
