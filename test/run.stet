// Runs the largest dump that the limits allow through the built server, on real sockets and files.
import exec
import json { Json }
import unix
import web
import ./built_server {
  Lab, check, client_with, declare_hub, download, epoch, largest_dump, max_samples, start,
  start_lab, upload, wait_until_aligned,
}

data Key is Json { key: Text }

fn expected_sheet(first_value: Int) -> Text {
  var sheet = "time_us,value\r\n"
  for i in 0..max_samples { sheet.add("{epoch + i * 10_000},{first_value + i}\r\n") }
  sheet
}

// A dump of one reading, this many periods after the epoch.
fn reading_at(step: Int) -> Text {
  "sync,0,{epoch + step * 10_000}\nsync,1,{epoch + step * 10_000 + 1}\nreading,0,s,{step}\n"
}

// The second dump's seam has as many samples as it may, and the repair's seam crosses them all.
fn check_longest_seam() {
  Lab { api, id: lab } = start_lab("bo")
  declare_hub(api, lab, [("max_seam_us", max_samples * 10_000)])
  for step in [0, max_samples, max_samples - 1] {
    wait_until_aligned(api, lab, upload(api, lab, reading_at(step)))
  }

  versions = download(api, "/labs/{lab}/series/h/s/versions")
  check(versions.count("\"samples\":{max_samples}") == 1, "the seam wasn't filled just once")
  rows = download(api, "/labs/{lab}/series/h/s/versions/3/sheet").lines().map(row => copy row)
  check(rows.size == max_samples + 2, "the seam's sheet has the wrong length")
  for step, row in rows[1..] {
    (time, value) = row.cut(',')
    is_close = value?.to_float() is some(found) and (found - F64(step)).abs() < 1e-9
    check(time.to_int() == epoch + step * 10_000 and is_close, "the seam's sheet is wrong")
  }
}

// The repair is sent as soon as the largest chunked upload has its 202.
fn check_repair_of_chunked_upload() {
  Lab { api, id: lab } = start_lab("cy")
  faulty = "sync,0,0\nsync,10000,10000\nreading,0,s,9999\n"
  repair = faulty.replace("9999", "20")
  padded = faulty + "#".repeat((32 << 20) - 100)
  for round in 1..=5 {
    request = web.Request { method: "POST", timeout: 5m }
    reply = api.upload("/labs/{lab}/hubs/h/dumps", request, size: none, (edit at) => {
      if at == padded.size { return none }
      chunk = padded.bytes[at..].first_items(64 << 10)
      at += chunk.size
      copy chunk
    })

    check(reply.status() == some(202), "the chunked upload wasn't accepted")
    wait_until_aligned(api, lab, upload(api, lab, repair))
    sheet = download(api, "/labs/{lab}/series/h/s/versions/{2 * round}/sheet")
    check(sheet == "time_us,value\r\n0,20\r\n", "the repair was overwritten")
  }
}

fn main() {
  var server = start()
  Lab { api, id: lab } = start_lab("ann")
  key = api.post_json<Key>("/labs/{lab}/keys", `{"label":"attic"}`).key
  collector = client_with(key)

  dumps = [largest_dump(0), largest_dump(1), largest_dump(2)]
  var ids = dumps[..2].map(dump => upload(collector, lab, dump))

  // The third has a segment for every ten of its 9,999 gaps between pulses.
  declare_hub(api, lab, [("segment_us", 20_000_000)])
  ids.push(upload(collector, lab, dumps[2]))

  too_large = web.Request { method: "POST", body: :bytes("text/plain", dumps[0] + "#") }
  check(
    collector.send("/labs/{lab}/hubs/h/dumps", too_large).status() == some(413),
    "no limit on size",
  )

  // Accepted dumps are really on the disk, whether or not they've been aligned yet.
  _ = exec.stop(server, :kill, 0s)
  server = start()
  for at, id in ids {
    wait_until_aligned(collector, lab, id)
    sheet = download(api, "/labs/{lab}/series/h/s/versions/{at + 1}/sheet")
    check(sheet == expected_sheet(at), "the sheet is wrong")
    check(download(api, "/labs/{lab}/dumps/{id}/raw") == dumps[at], "the raw dump has changed")
  }

  report = download(api, "/labs/{lab}/dumps/{ids[2]}")
  check(report.count("first_pulse") == 999, "the segments are wrong")

  comparison = download(api, "/labs/{lab}/series/h/s/compare?before=1&after=2&limit=100000")
  check(comparison.count("time_us") == 100_000, "the comparison is wrong")

  check_longest_seam()
  check_repair_of_chunked_upload()

  // On Windows, :term is a kill.
  stopped = exec.stop(server, :term, 10s)
  check(stopped is :exited(0) or Process.system() is :windows, "the server didn't stop cleanly")
}
