// Why a dump couldn't be aligned. A failure is saved with its dump, and shown to the lab.
import json { Json }

pub table Reason    | message: Str {
  bad_record        | "the line isn't sync,HUB_TIME,REFERENCE_TIME or reading,HUB_TIME,SENSOR,VALUE"
  bad_time          | "a time isn't a whole number from 0 to 2^53 - 1"
  bad_sensor        | "the sensor's name isn't a letter or digit and then up to 63 of those or _ - ."
  bad_value         | "the value isn't a number from -1e300 to 1e300"
  pulse_order       | "the pulse's hub time isn't after that of the pulse before it"
  reading_order     | "the reading's hub time is before that of its sensor's previous reading"
  too_many_sensors  | "the dump has more than 1,000 sensors"
  cut_short         | "the last line has no line feed, so the file may have been cut short"
  no_readings       | "the dump has no readings"
  too_few_pulses    | "it takes at least two sync pulses to fit the drift"
  too_many_segments | "the hub's segment_us divides the pulses into more than 1,000 segments"
  pulse_misses      | "this sync pulse can't be brought within the tolerance of its reference time"
  clock_reversed    | "the corrected time doesn't run forward"
  drift_too_large   | "the fitted drift is further from zero than the hub's max_drift_ppm"
  reading_too_far   | "the reading is further outside the pulses than the hub's max_extrapolation_us"
  out_of_range      | "a reading's corrected time isn't from 0 to 2^53 - 1"
  too_many_samples  | "the dump would make more than 2,000,000 samples"
  over_quota        | "the lab has no room for this many more samples"
  server_fault      | "the server couldn't process the dump, which its log explains"
}

// `number` says which of the dump's pulses it is, counting from 1.
pub data MissedPulse { number: Int, hub_time_us: Int, reference_time_us: Int }
pub MissedPulse is Json

pub data ConflictingPulse { number: Int, hub_time_us: Int, reference_time_us: Int, line: Int }
pub ConflictingPulse is Json

// `line` is the line of the dump that's at fault, counting from 1. No straight line fits `pulse`
// and the two in `conflicts_with`, which a failure that an earlier release saved doesn't have.
pub data Failure {
  reason: Reason,
  line: Int? = none,
  pulse: MissedPulse? = none,
  conflicts_with: [ConflictingPulse; 2]? = none,
  drift_ppm: F64? = none,
}
