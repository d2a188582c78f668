// Reads a raw dump, which is text with a record on each line:
//
//     sync,HUB_TIME,REFERENCE_TIME
//     reading,HUB_TIME,SENSOR,VALUE
import ./failures { Failure, Reason }
import ./samples { Time, Value }

const max_sensors = 1000

pub data Pulse { line: Int, hub_time: Time, reference_time: Time }
pub data Reading { line: Int, time: Time, value: Value }

// Whether the pulse is within the tolerance, once it has been corrected to this time.
pub spec fn Pulse.is_within(self, tolerance: Time, corrected: Int) -> Bool {
  -tolerance <= corrected - @reference_time <= tolerance
}

pub spec fn are_in_order(pulses: [Pulse]) -> Bool {
  every i in 0..pulses.size {
    every j in i + 1..pulses.size { pulses[i].hub_time < pulses[j].hub_time }
  }
}

pub spec fn never_go_back(readings: [Reading]) -> Bool {
  every i in 0..readings.size {
    every j in i + 1..readings.size { readings[i].time <= readings[j].time }
  }
}

// The readings' times are on the hub's clock.
pub type RawDump {
  pub readonly pulses: List<Pulse> = [],
  pub readonly readings: Map<Text, List<Reading>> = Map(),
}
  claim are_in_order(@pulses)
  claim every _, readings in @readings { readings.size > 0 and never_go_back(readings) }

// Whether a hub time is between two pulses, or is no further than the limit from being so.
pub spec fn RawDump.reaches(self, time: Int, limit: Time?) -> Bool {
  reach = limit else return true
  (any pulse in @pulses { pulse.hub_time - reach <= time })
    and any pulse in @pulses { time <= pulse.hub_time + reach }
}

pub spec fn RawDump.reaches_all(self, limit: Time?) -> Bool {
  every _, readings in @readings {
    every reading in readings { @reaches(reading.time, limit) }
  }
}

// Whether this line has a reading that's out of reach, and no earlier line does.
pub spec fn RawDump.first_strays_at(self, line: Int, limit: Time?) -> Bool {
  (any _, readings in @readings {
    any reading in readings { reading.line == line and not @reaches(reading.time, limit) }
  })
    and every _, readings in @readings {
      every reading in readings { reading.line >= line or @reaches(reading.time, limit) }
    }
}

// Fails with the first reading in the file that's more than `limit` outside the pulses.
pub fn RawDump.check_extrapolation(self, limit: Time) {
  proved require @pulses.size > 0
  claim if @reaches_all(limit) {
    succeeds
  } else {
    fails Failure { reason: :reading_too_far, line: some(line), .. }
      and @first_strays_at(line, limit)
  }

  (earliest, latest) = (@pulses[0].hub_time - limit, @pulses[@pulses.size - 1].hub_time + limit)
  var line: Int? = none
  for _, readings in @readings {
    for reading in readings {
      if not (earliest <= reading.time <= latest) {
        line = min(reading.line, line else reading.line)
      }
    }
  }

  if line is not none { fail Failure { reason: :reading_too_far, line } }
}

// Fails with the first line that's wrong.
pub fn parse(contents: [u8]) -> RawDump {
  text = contents.strip_prefix("\u{feff}") else contents
  var dump = RawDump {}, line = 0, next_start = 0
  for untrimmed in text.split('\n') {
    line += 1
    next_start += untrimmed.size + 1
    record = untrimmed.trim()
    if record.is_empty() or record.starts_with("#") { continue }

    // Part of a record can look like a whole one, so only its line feed shows that it's all there.
    if next_start > text.size { fail Failure { reason: :cut_short, line } }
    dump.add_record(record, line) catch reason { fail Failure { reason, line } }
  }

  if dump.readings.is_empty() { fail Failure { reason: :no_readings } }
  dump
}

fn RawDump.add_record(edit self, record: [u8], line: Int) {
  (kind, after_kind) = record.cut(',')
  (hub_time, after_time) = (after_kind else fail Reason.bad_record).cut(',')
  (third, fourth) = (after_time else fail Reason.bad_record).cut(',')
  if kind == "sync" and fourth is none {
    @add_pulse(Pulse { line, hub_time: time_in(hub_time), reference_time: time_in(third) })
  } else if kind == "reading" and fourth is some(value) and not value.has(',') {
    sensor = sensor_in(third)
    @add_reading(sensor, Reading { line, time: time_in(hub_time), value: value_in(value) })
  } else {
    fail Reason.bad_record
  }
}

fn RawDump.add_pulse(edit self, pulse: Pulse) {
  if @pulses.last() is some(previous) and pulse.hub_time <= previous.hub_time {
    fail Reason.pulse_order
  }

  @pulses.push(pulse)
}

// A reading that goes back in time isn't sorted into place. It means that the hub's clock was
// reset, and then no one correction is right for the whole dump.
fn RawDump.add_reading(edit self, sensor: Str, reading: Reading) {
  if @readings.size == max_sensors and not @readings.has(sensor) { fail Reason.too_many_sensors }

  edit readings = @readings.get_or_insert(sensor, [])
  if readings.last() is some(previous) and reading.time < previous.time {
    fail Reason.reading_order
  }

  readings.push(reading)
}

fn time_in(cell: [u8]) -> Time {
  Time.of(cell.trim().to_int() else fail Reason.bad_time) else fail Reason.bad_time
}

fn value_in(cell: [u8]) -> Value {
  Value.of(cell.trim().to_float() else fail Reason.bad_value) else fail Reason.bad_value
}

fn sensor_in(cell: [u8]) -> Str {
  name = cell.trim().utf8() else fail Reason.bad_sensor
  if not samples.is_name(name) { fail Reason.bad_sensor }
  name
}
