// Runs the largest dump that the limits allow through the built server, on real sockets and files.
import exec
import unix
import web
import ./built_server {
  Hub, check, epoch, largest_dump, max_dump_bytes, max_samples, start, start_lab_with_hub,
  strict_hub,
}

fn expected_sheet(first_value: Int) -> Text {
  var sheet = "time_us,value\r\n"
  for i in 0..max_samples { sheet.add("{epoch + i * 10_000},{first_value + i}\r\n") }
  sheet
}

// A dump of one reading, this many periods after the epoch.
fn reading_at(step: Int) -> Text {
  "sync,0,{epoch + step * 10_000}\nsync,1,{epoch + step * 10_000 + 1}\nreading,0,s,{step}\n"
}

// The second dump's seam has as many samples as it may, and the repair's seam crosses them all.
fn check_longest_seam() {
  lab = start_lab_with_hub("bo")
  lab.set_hub(Hub { ..strict_hub, max_seam_us: max_samples * 10_000 })
  for step in [0, max_samples, max_samples - 1] { lab.align(reading_at(step)) }

  versions = lab.download("/labs/{lab.id}/series/h/s/versions")
  check(versions.count("\"samples\":{max_samples}") == 1, "the seam wasn't filled just once")
  rows = lab.sheet("s", 3).lines().map(row => copy row)
  check(rows.size == max_samples + 2, "the seam's sheet has the wrong length")
  for step, row in rows[1..] {
    (time, value) = row.cut(',')
    is_close = value?.to_float() is some(found) and (found - F64(step)).abs() < 1e-9
    check(time.to_int() == epoch + step * 10_000 and is_close, "the seam's sheet is wrong")
  }
}

// The repair is sent as soon as the largest chunked upload has its 202.
fn check_repair_of_chunked_upload() {
  lab = start_lab_with_hub("cy")
  faulty = "sync,0,0\nsync,10000,10000\nreading,0,s,9999\n"
  repair = faulty.replace("9999", "20")
  padded = faulty + "#".repeat(max_dump_bytes - 100)
  for round in 1..=5 {
    request = web.Request { method: "POST", timeout: 5m }
    reply = lab.api.upload("/labs/{lab.id}/hubs/h/dumps", request, size: none, (edit at) => {
      if at == padded.size { return none }
      chunk = padded.bytes[at..].first_items(64 << 10)
      at += chunk.size
      copy chunk
    })

    check(reply.status() == some(202), "the chunked upload wasn't accepted")
    lab.align(repair)
    sheet = lab.sheet("s", 2 * round)
    check(sheet == "time_us,value\r\n0,20\r\n", "the repair was overwritten")
  }
}

fn main() {
  var server = start()
  lab = start_lab_with_hub("ann")
  collector = lab.as_collector()

  dumps = [largest_dump(0), largest_dump(1), largest_dump(2)]
  var ids = dumps[..2].map(dump => collector.upload(dump))

  // The third has a segment for every ten of its 9,999 gaps between pulses.
  lab.set_hub(Hub { ..strict_hub, segment_us: 20_000_000 })
  ids.push(collector.upload(dumps[2]))

  too_large = web.Request { method: "POST", body: :bytes("text/plain", dumps[0] + "#") }
  check(
    collector.api.send("/labs/{lab.id}/hubs/h/dumps", too_large).status() == some(413),
    "no limit on size",
  )

  // Accepted dumps are really on the disk, whether or not they've been aligned yet.
  _ = exec.stop(server, :kill, 0s)
  server = start()
  for at, id in ids {
    collector.wait_until_aligned(id)
    sheet = lab.sheet("s", at + 1)
    check(sheet == expected_sheet(at), "the sheet is wrong")
    check(lab.download("/labs/{lab.id}/dumps/{id}/raw") == dumps[at], "the raw dump has changed")
  }

  report = lab.download("/labs/{lab.id}/dumps/{ids[2]}")
  check(report.count("first_pulse") == 999, "the segments are wrong")

  comparison = lab.download("/labs/{lab.id}/series/h/s/compare?before=1&after=2&limit=100000")
  check(comparison.count("time_us") == 100_000, "the comparison is wrong")

  check_longest_seam()
  check_repair_of_chunked_upload()

  // On Windows, :term is a kill.
  stopped = exec.stop(server, :term, 10s)
  check(stopped is :exited(0) or Process.system() is :windows, "the server didn't stop cleanly")
}
