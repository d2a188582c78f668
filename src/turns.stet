// Lines in which calls take turns, strictly in the order that they joined. server/slots doesn't
// promise that, since it lets a smaller call, or another caller's, go ahead.
import tasks

// Each waiting call has a Notify of its own, which also serves as its ticket.
pub type OpenLines { tickets: Map<Text, List<tasks.Notify>> = Map() }

pub locked port Lines = OpenLines { join, leave, is_first }

pub fn OpenLines.new() -> OpenLines { OpenLines {} }

// However a call ends, it leaves its line.
unique type Place { line: Text, ticket: tasks.Notify } cleanup Lines.leave(line, ticket)

fn OpenLines.join(edit self, line: Str) -> Place {
  ticket = tasks.Notify.new()
  @tickets.get_or_insert(line, []).push(ticket)
  Place { line, ticket }
}

fn OpenLines.leave(edit self, line: Str, ticket: tasks.Notify) {
  edit tickets = @tickets.get(line) else return
  tickets.retain(other => other != ticket)
  if tickets.first() is some(next) { next.wake_all() } else { _ = @tickets.swap_remove(line) }
}

fn OpenLines.is_first(self, line: Str, ticket: tasks.Notify) -> Bool {
  @tickets.get(line)?.first() == ticket
}

// Runs `f` once every call that joined this line earlier has ended. Returns none, without running
// it, if that takes longer than `timeout` or the task is canceled.
pub fn run_in_turn<R, E>(line: Str, timeout: Duration, f: fn() -> R fails E) -> R? fails E {
  place = Lines.join(line)
  if not place.ticket.wait_until(timeout, () => Lines.is_first(line, place.ticket)) { return none }
  f()
}
