// Times, spans of time and samples, which every other module shares.

// The largest whole number that every reader of JSON keeps exact.
pub const max_time = (1 << 53) - 1

// Microseconds, on a hub's clock or on the lab's reference clock.
pub type Time = Int where 0 <= it <= max_time

// The times from `first` to `last`, including both.
pub data Span { first: Time, last: Time } where first <= last

pub fn Span.has(self, time: Int) -> Bool { @first <= time <= @last }

pub fn Span.overlaps(self, other: Span) -> Bool { @first <= other.last and other.first <= @last }

pub fn Span.within(self, window: Span) -> Span {
  require @overlaps(window)

  Span { first: max(@first, window.first), last: min(@last, window.last) }
}

// The parts of a seam that had no samples, in order.
pub type Holes = List<Span> where every i in 1..it.size { it[i - 1].last < it[i].first }

pub spec fn is_in(span: Span?, time: Int) -> Bool { span is some(times) and times.has(time) }

// The times that a version's dump decides. It replaces every sample in its span. In its seam, it
// only fills the times that have none.
pub data Cover { version: Int, span: Span, seam: Span? = none } where version > 0

pub spec fn Cover.has(self, time: Int) -> Bool { @span.has(time) or is_in(@seam, time) }

pub fn Cover.reaches(self, window: Span) -> Bool {
  @span.overlaps(window) or (@seam is some(seam) and seam.overlaps(window))
}

pub spec fn is_in_any(spans: [Span], time: Int) -> Bool {
  any span in spans { span.first <= time <= span.last }
}

// The limit keeps the difference of two values finite.
pub type Value = F64 where -1e300 <= it <= 1e300

pub data Sample { time: Time, value: Value }

pub spec fn strictly_increase(samples: [Sample]) -> Bool {
  every i in 0..samples.size {
    every j in i + 1..samples.size { samples[i].time < samples[j].time }
  }
}

pub spec fn includes(samples: [Sample], sample: Sample) -> Bool {
  any other in samples { identical(other, sample) }
}

// A name is safe in a path and as a file's name.
pub type Name = Text
  where is_name(it), "must be a letter or digit, and then up to 63 of those or of _ - ."

const name_bytes = ascii_set_where(c => c is 'a'..='z' | 'A'..='Z' | '0'..='9' | '_' | '-' | '.')

pub fn is_name(text: [u8]) -> Bool {
  first = text.first() else return false
  (first.is_letter() or first.is_digit()) and text.size <= 64 and text.all(c => name_bytes.has(c))
}
