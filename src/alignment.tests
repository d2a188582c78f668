const no_limits = Hub { grid: Grid { period: 10 }, tolerance: 0 }

fn hub_with(limits: Limits) -> Hub { Hub { ..no_limits, limits } }

test "each sensor is corrected and resampled over its own span" {
  // The hub's clock runs at twice the speed, and starts at reference time 1000.
  contents = "sync,0,1000\nreading,10,a,1\nreading,40,b,8\nreading,50,a,5\nsync,100,1050\n"
  expect align(contents, no_limits) == Alignment {
    clock: ClockReport { pulses: 2, drift_ppm: 1e6, worst_error_us: 0 },
    tracks: [
      Track {
        sensor: "a",
        span: Span { first: 1005, last: 1025 },
        first_value: 1.0,
        last_value: 5.0,
        samples: [Sample { time: 1010, value: 2.0 }, Sample { time: 1020, value: 4.0 }],
      },
      Track {
        sensor: "b",
        span: Span { first: 1020, last: 1020 },
        first_value: 8.0,
        last_value: 8.0,
        samples: [Sample { time: 1020, value: 8.0 }],
      },
    ],
  }
}

test "readings that land on one time make one sample, from the last of them" {
  contents = "sync,0,0\nsync,1000,100\nreading,100,a,1\nreading,100,a,2\nreading,101,a,3\n"
  expect align(contents, no_limits).tracks[0].samples == [Sample { time: 10, value: 3.0 }]
}

test "a reading can't be corrected to a time that's out of range" {
  contents = each(
    "sync,10,0\nsync,20,10\nreading,9,a,1\n",
    "sync,0,0\nsync,1,9007199254740991\nreading,9007199254740991,a,1\n",
  )

  expect align(contents, no_limits) fails Failure { reason: :out_of_range, .. }
}

test "the limit on samples is for all the sensors together" {
  hub = Hub { grid: Grid { period: 1 }, tolerance: 0 }
  contents = "sync,0,0\nsync,1,1\nreading,1,a,1\nreading,1999999,a,1\nreading,1,b,1\n"
  expect align(contents, hub).tracks.sum(track => track.samples.size) == 2_000_000
  expect align(contents + "reading,2,b,1\n", hub) fails Failure { reason: :too_many_samples, .. }
}

test "a drift is compared exactly, where its float is the limit itself" {
  limits = Limits { max_drift: 999_999 }
  contents = "sync,0,0\nsync,7999996000000002,4000000000000001\nreading,0,a,1\n"
  expect align(contents, hub_with(limits)) fails Failure { reason: :drift_too_large, .. }
  expect align(contents, no_limits).clock.drift_ppm == 999_999.0
}

test "the drift is checked after the pulses, and before the corrected times and the samples" {
  (pulses, reason) = each(
    ("sync,0,0", failures.Reason.too_few_pulses),
    ("sync,0,0\nsync,10,90\nsync,20,100", :pulse_misses),
    ("sync,0,10\nsync,10,10", :clock_reversed),
    ("sync,10,0\nsync,20,20", :drift_too_large),     // or else out_of_range
    ("sync,0,0\nsync,1,1000000", :drift_too_large),  // or else too_many_samples
  )

  contents = "{pulses}\nreading,0,a,1\nreading,100,a,1\n"
  expect align(contents, hub_with(Limits { max_drift: 0 })) fails Failure { reason, .. }
}

test "a far-off reading is found before the corrected times and the samples are checked" {
  // Without the limit, these are out_of_range and too_many_samples.
  contents =
    "sync,10,0\nsync,20,10\nreading,10,a,1\n" + each("reading,9,b,1\n", "reading,90000000,a,1\n")
  expect align(contents, hub_with(Limits { max_extrapolation: 0 })) fails Failure {
    reason: :reading_too_far,
    line: some(4),
    ..,
  }
}

// Returns each text that differs from this one by a digit that's added, dropped or changed.
fn slips_in(text: Str) -> List<Text> {
  var slips = List<Text>()
  for at, byte in text.bytes {
    if not byte.is_digit() { continue }
    (before, after) = (text[..at], text[at + 1..])
    slips.push("{before}{after}")
    for digit in 0..10 {
      slips.push("{before}{digit}{after}")
      slips.push("{before}{digit}{Char(byte)}{after}")
      slips.push("{before}{Char(byte)}{digit}{after}")
    }
  }

  slips
}

test "whichever digit is wrong, a dump with limits replaces nothing far from its true span" {
  // It covers the reference times from 200 s to 210 s.
  sound = "sync,50000000,200000000\nreading,50000000,a,1\nreading,59000000,a,2\n"
    + "reading,55000000,b,3\nsync,60000000,210000000\n"
  grid = Grid { period: 1_000_000, max_gap: 10_000_000 }
  limits = Limits { max_drift: 100, max_extrapolation: 2_000_000 }
  hub = Hub { grid, tolerance: 500, limits }
  expect align(sound, hub) succeeds

  // A drift of 100 ppm moves the ends by a little over a millisecond.
  allowed = Span { first: 197_998_000, last: 212_002_000 }
  for contents in slips_in(sound) {
    aligned = align(contents, hub) catch _ { continue }
    for track in aligned.tracks {
      expect allowed.has(track.span.first) and allowed.has(track.span.last)
    }
  }
}
