// Returns each segment's first and last pulses, numbered from 1.
fn numbers(hub_times: [Int], length: Interval?) -> List<(Int, Int)> {
  var pulses = List<Pulse>()
  for hub_time in hub_times { pulses.push(Pulse { line: 1, hub_time, reference_time: 0 }) }
  split(pulses, length).map(segment => (segment.first + 1, segment.last + 1))
}

fn even_to(end: Int) -> List<Int> { List.filled_by(end / 1000 + 1, i => i * 1000) }

test "pulses that can't complete a segment join the last one, or make the only one" {
  expect numbers(even_to(1000), 2000) == [(1, 2)]
  expect numbers(even_to(3000), 2000) == [(1, 4)]
  expect numbers(even_to(5000), 2000) == [(1, 3), (3, 6)]
  expect numbers([0, 1000, 2000, 2001, 2002, 2003, 3999], 2000) == [(1, 7)]
}

test "a segment ends at the first pulse that makes it long enough" {
  expect numbers(even_to(6000), 2000) == [(1, 3), (3, 5), (5, 7)]
  expect numbers(even_to(6000), 2001) == [(1, 4), (4, 7)]
}

test "a segment needs three pulses, however long it is" {
  expect numbers([0, 9000, 9001, 50_000, 50_001, 90_000], 2000) == [(1, 3), (3, 6)]
}

expect numbers(even_to(6000), none) == [(1, 7)]
