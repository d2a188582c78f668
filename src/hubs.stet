// The routes for declaring a lab's hubs, and how their dumps are to be aligned.
import error
import json { Json }
import server/http { Request, Response, SignedIn }
import server/private_rows { Private }
import server/verbs { Verbs }
import ./access
import ./alignment { Limits }
import ./drift { MaxDrift }
import ./paging { Listing, Paging }
import ./resample { Grid, Interval }
import ./samples { Name, Time }
import ./state { Hub, database }

const max_hubs_per_lab = 10_000

pub fn add_routes(edit router: http.Router<Text>) {
  router.write("PUT /labs/:lab/hubs/:hub", declare)
  router.read("GET /labs/:lab/hubs", list)
}

data Declaration is Json {
  period_us: Interval,
  tolerance_us: Time,
  max_gap_us: Interval?,
  max_drift_ppm: MaxDrift?,
  max_extrapolation_us: Time?,
  segment_us: Interval?,
  max_seam_us: Interval?,
}

data HubView is Json {
  name: Text,
  period_us: Int,
  tolerance_us: Int,
  max_gap_us: Interval?,
  max_drift_ppm: MaxDrift?,
  max_extrapolation_us: Time?,
  segment_us: Interval?,
  max_seam_us: Interval?,
}

fn view(name: Str, hub: Hub) -> HubView {
  HubView {
    name,
    period_us: hub.grid.period,
    tolerance_us: hub.tolerance,
    max_gap_us: hub.grid.max_gap,
    max_drift_ppm: hub.limits.max_drift,
    max_extrapolation_us: hub.limits.max_extrapolation,
    segment_us: hub.segment_length,
    max_seam_us: hub.max_seam,
  }
}

fn declare(
  caller: SignedIn<Text>,
  request: Request,
  lab: Str,
  hub: Name,
  wanted: Declaration,
) -> Response {
  database.write(request, caller, (state, _) => {
    viewer = access.viewer_for(state, caller, lab, :manage)
    if state.hubs.get((lab, hub)) is some(stored) {
      if viewer.open(stored).grid.period != wanted.period_us {
        fail error.conflict("a hub's period can't be changed", code: "period_is_fixed")
      }
    } else if state.hubs.count_under(lab) >= max_hubs_per_lab {
      fail error.conflict("the lab has too many hubs", code: "too_many_hubs")
    }

    grid = Grid { period: wanted.period_us, max_gap: wanted.max_gap_us }
    limits = Limits {
      max_drift: wanted.max_drift_ppm,
      max_extrapolation: wanted.max_extrapolation_us,
    }

    declared = Hub {
      grid,
      tolerance: wanted.tolerance_us,
      limits,
      segment_length: wanted.segment_us,
      max_seam: wanted.max_seam_us,
    }

    state.hubs.put((lab, hub), Private(lab, declared))
    http.json_of(200, view(hub, declared))
  })
}

fn list(caller: SignedIn<Text>, request: Request, lab: Str, wanted: Paging) -> Listing<HubView> {
  database.read(request, state => {
    viewer = access.viewer_for(state, caller, lab, :read)
    rows = state.hubs.all().under(lab)
    paging.listing(
      rows.page(wanted.cursor, wanted.limit, ((_, name), hub) => view(name, viewer.open(hub)))
    )
  })
}
