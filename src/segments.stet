// Divides a dump's pulses into segments, each of which gets a straight line of its own.
import ./raw_dump { Pulse, are_in_order }
import ./resample { Interval }

// The positions of a segment's first and last pulses. The next segment starts at this one's last.
pub data Segment { first: Size, last: Size } where first < last

// Whether the pulses from `first` to `last` are enough for a segment. With no length, none are.
spec fn are_enough(pulses: [Pulse], first: Int, last: Int, length: Interval?) -> Bool {
  least = length else return false
  0 <= first
    and last < pulses.size
    and last - first + 1 >= 3
    and pulses[last].hub_time - pulses[first].hub_time >= least
}

// The segments run from the first pulse to the last, and each shares a pulse with the next.
pub spec fn are_division_of(segments: [Segment], pulses: [Pulse]) -> Bool {
  segments.size > 0
    and segments[0].first == 0
    and segments[segments.size - 1].last == pulses.size - 1
    and (every segment in segments { segment.last < pulses.size })
    and (every at in 1..segments.size { segments[at - 1].last == segments[at].first })
    and every i in 0..segments.size {
      every j in i + 1..segments.size { segments[i].last <= segments[j].first }
    }
}

pub fn split(pulses: [Pulse], length: Interval?) -> List<Segment> {
  proved require pulses.size >= 2 and are_in_order(pulses)
  claim are_division_of(result, pulses)

  // Only a dump's one segment can be incomplete.
  claim result.size == 1
    or every segment in result { are_enough(pulses, segment.first, segment.last, length) }

  // A segment ends as soon as it's complete, unless the pulses after it can't complete another.
  claim every segment in result {
    every at in segment.first..segment.last {
      not (are_enough(pulses, segment.first, at, length)
        and are_enough(pulses, at, pulses.size - 1, length))
    }
  }

  final = pulses.size - 1
  least = length else return [Segment { first: 0, last: final }]
  var segments = List<Segment>(), first = 0
  for at in 0..final {
    if is_complete(pulses[first..=at], least) and is_complete(pulses[at..], least) {
      segments.push(Segment { first, last: at })
      first = at
    }
  }

  segments.push(Segment { first, last: final })
  segments
}

fn is_complete(pulses: [Pulse], length: Interval) -> Bool {
  pulses.size >= 3 and pulses[pulses.size - 1].hub_time - pulses[0].hub_time >= length
}
