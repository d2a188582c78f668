// One lab sends the largest dumps all at once, while another keeps sending a small one.
//
// Times depend on the machine, so they're only printed. What's checked is how many of the large
// dumps get ahead of a small one, which mustn't grow with the backlog.
import exec
import json { Json }
import tasks
import web
import ./built_server { Lab, check, largest_dump, start, start_lab_with_hub }

const backlog = 16

// A small dump takes four changes to the store, and each may find one large upload and one large
// result ahead of it. One more of each may fit in while its file is written.
const max_ahead = 5

const small_dump = "sync,0,0\nsync,100000,100000\nreading,0,s,1\nreading,90000,s,2\n"

data Listing<T> { items: List<T> }
Listing<T: Json> is Json
data Dump is Json { received_at: Moment }
data Version is Json { created_at: Moment }

// When each of a lab's dumps was accepted.
fn arrivals(lab: Lab) -> List<Moment> {
  lab.api.get_json<Listing<Dump>>("/labs/{lab.id}/dumps").items.map(dump => dump.received_at)
}

// When each of a lab's versions was saved, from the first.
fn saves(lab: Lab) -> List<Moment> {
  path: Url = "/labs/{lab.id}/series/h/s/versions?limit=1000"
  lab.api.get_json<Listing<Version>>(path).items.reversed().map(version => version.created_at)
}

fn send_backlog(lab: Lab, dump: Str) {
  for id in tasks.map_index(backlog, _ => lab.upload(dump)) { lab.wait_until_aligned(id) }
}

// Sends small dumps until the busy lab's are all aligned, and returns when each was sent.
fn send_small_dumps(quiet: Lab, busy: Lab) -> List<Moment> {
  var sent = List<Moment>()
  while sent.size < 1000 {
    sent.push(Clock.now())
    quiet.align(small_dump)
    series = busy.api.request("/labs/{busy.id}/series", web.Request {}).text()
    if series.contains("\"latest_version\":{backlog}") { break }
    _ = tasks.sleep(50ms)
  }

  sent
}

fn main() {
  server = start()
  (busy, quiet, dump) = (start_lab_with_hub("ann"), start_lab_with_hub("bo"), largest_dump(0))
  (_, sent) = tasks.all(() => send_backlog(busy, dump), () => send_small_dumps(quiet, busy))

  (large_arrivals, large_saves) = (arrivals(busy), saves(busy))
  check(large_saves.size == backlog, "a large dump made no version")

  var waits = List<Duration>()
  for at, saved in saves(quiet) {
    accepted = large_arrivals.count(time => sent[at] < time < saved)
    aligned = large_saves.count(time => sent[at] < time < saved)
    check(accepted <= max_ahead, "a small dump waited for another lab's uploads")
    check(aligned <= max_ahead, "a small dump waited for another lab's alignments")
    waits.push(saved - sent[at])
  }

  waits.sort()
  (median, worst) = (waits[waits.size / 2], waits[waits.size - 1])
  Console.print("{waits.size} small dumps took {median} at the median, and {worst} at worst")
  _ = exec.stop(server, :term, 10s)
}
