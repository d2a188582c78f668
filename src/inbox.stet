// Holds a dump's bytes while it waits to be aligned. An attachment can be sent to a client, but the
// worker can't read one, so a dump only becomes an attachment once it has been aligned.
import server/private_rows { Private }
import ./access { Viewer }
import ./state { State }

const bytes_per_row = 64 << 10

pub fn add(edit state: State, viewer: Viewer, dump: Str, contents: [u8]) {
  claim every key: (Text, Text, Int) {
    identical(state.inbox.row(key), (old state).inbox.row(key))
      or (key.0 == viewer.lab() and key.1 == dump and state.inbox.row(key) is not none)
  }

  for at, part in contents.chunks(bytes_per_row).list() {
    state.inbox.insert((viewer.lab(), dump, at), Private(viewer.lab(), copy part))
  }
}

pub fn contents_of(state: State, viewer: Viewer, dump: Str) -> List<u8> {
  var contents = List<u8>()
  for row in state.inbox.all().under((viewer.lab(), dump)) {
    part = row.value()
    contents.extend(viewer.open(part))
  }

  contents
}

pub fn remove(edit state: State, viewer: Viewer, dump: Str) {
  claim every key: (Text, Text, Int) {
    identical(state.inbox.row(key), (old state).inbox.row(key))
      or (key.0 == viewer.lab() and key.1 == dump and state.inbox.row(key) is none)
  }

  for key in state.inbox.keys_in(:under((viewer.lab(), dump))) { state.inbox.remove(key) }
}
