fn failure_of(contents: [u8]) -> Failure? {
  _ = parse(contents) catch failure { return failure }
  none
}

test "interleaved records are sorted into pulses and each sensor's readings" {
  dump = parse(
    "\u{feff}# hub 7\r\nsync,0,100\r\nreading,5,a,1.5\n\nreading, 3, b, -2e3\nreading,5,a,2\n"
  )
  expect dump.pulses == [Pulse { line: 2, hub_time: 0, reference_time: 100 }]
  expect dump.readings.keys() == ["a", "b"]
  expect dump.readings["a"]
    == [Reading { line: 3, time: 5, value: 1.5 }, Reading { line: 6, time: 5, value: 2.0 }]
  expect dump.readings["b"] == [Reading { line: 5, time: 3, value: -2000.0 }]
}

const bad_lines: List<(Text, Reason)> = [
  ("sync", :bad_record),
  ("sync,20", :bad_record),
  ("sync,20,20,20", :bad_record),
  ("reading,20,a", :bad_record),
  ("reading,20,a,1,5", :bad_record),
  ("pulse,20,20", :bad_record),
  ("sync,-1,20", :bad_time),
  ("sync,20,1.5", :bad_time),
  ("reading,9007199254740992,a,1", :bad_time),
  ("reading,20,,1", :bad_sensor),
  ("reading,20,..,1", :bad_sensor),
  ("reading,20,a/b,1", :bad_sensor),
  ("reading,20,{"a".repeat(65)},1", :bad_sensor),
  ("reading,20,a,", :bad_value),
  ("reading,20,a,NaN", :bad_value),
  ("reading,20,a,inf", :bad_value),
  ("reading,20,a,1e301", :bad_value),
  ("sync,10,20", :pulse_order),
  ("reading,9,a,1", :reading_order),
]

test "the first bad line is named" {
  for (line, reason) in bad_lines {
    expect failure_of("sync,10,10\nreading,10,a,1\n{line}\nnonsense") == Failure { reason, line: 3 }
  }
}

test "a last line with no line feed is cut short, whatever else is wrong with it" {
  for (line, _) in bad_lines {
    expect failure_of("sync,10,10\nreading,10,a,1\n{line}")
      == Failure { reason: :cut_short, line: 3 }
  }
}

expect failure_of("sync,1,1\nsync,2,2") == Failure { reason: :cut_short, line: 2 }
expect failure_of("") == Failure { reason: :no_readings }
expect failure_of("sync,1,1\nsync,2,2\n") == Failure { reason: :no_readings }

test "a dump may have 1,000 sensors and no more" {
  var text = ""
  for i in 0..1000 { text.add("reading,0,s{i},1\n") }
  expect failure_of(text + "reading,1,s0,1\n") is none
  expect failure_of(text + "reading,1,new,1\n") == Failure { reason: :too_many_sensors, line: 1001 }
}

test "a reading reads back exactly" (time: Time, value: Value) {
  expect parse("reading,{time},a,{value}\n").readings["a"] == [Reading { line: 1, time, value }]
}

type Row = pulse | reading(Value) | comment | blank
type Rows = List<Row> where it.size <= 6

fn text_of(row: Row, time: Time) -> Text {
  match row {
    :pulse => "sync,{time},{time}"
    :reading(value) => "reading,{time},a,{value}"
    :comment => "# a remark"
    :blank => " "
  }
}

test "wherever a dump is cut, no part of a record is read as a record" (
  rows: Rows,
  has_returns: Bool,
) {
  var whole_lines = "\u{feff}reading,0,a,1\n"
  for at, row in rows {
    text = text_of(row, 1000 + at) + if has_returns { "\r" } else { "" }
    for size in 1..=text.size {
      cut = whole_lines + text[..size]
      if row is :comment | :blank {
        (kept, expected) = (parse(cut), parse(whole_lines))
        expect kept.pulses == expected.pulses and kept.readings == expected.readings
      } else {
        expect failure_of(cut) == Failure { reason: :cut_short, line: at + 2 }
      }
    }

    whole_lines.add("{text}\n")
    expect failure_of(whole_lines) is none
  }
}

test "no bytes cause a panic" (tail: List<u8>) {
  _ = failure_of(concat([each("", "sync,1,", "reading,1,", "reading,1,a,"), tail, each("", "\n")]))
}
