// Who may do what. Handlers look inside rows only through a Viewer, and don't test the caller
// themselves.
import error
import server/api_keys
import server/http { SignedIn }
import server/members { Members }
import server/private_rows { Private, Reader }
import ./state { Role, State }

// The right to read one lab's rows.
pub check Viewer { reader: Reader }

pub type Action = read | upload | manage

table may(role: Role, action: Action) -> Bool {
  :manager | _                  => true
  :analyst | :read              => true
  :analyst | :upload or :manage => false
}

// Someone else's lab gets 404, as if it didn't exist.
pub fn viewer_for(state: State, caller: SignedIn<Text>, lab: Str, action: Action) -> Viewer {
  claim if succeeds {
    result.reader.owner == lab and state.role_of(lab, caller.id) is not none
  }

  // A manager may do anything, and an analyst may only read.
  claim succeeds
    == (state.role_of(lab, caller.id) == :manager
      or (state.role_of(lab, caller.id) == :analyst and action == :read))

  role = error.found(state.role_of(lab, caller.id))
  if not may(role, action) {
    fail error.forbidden("your role doesn't allow that", code: "not_allowed")
  }

  Viewer { reader: private_rows.read_as(lab) }
}

// A collector signs in with one of its lab's keys, which only work on routes under these options.
pub const open_to_collectors: http.Options = http.Options { caller_kinds: ["_", "team_key"] }

// Like `viewer_for`, but also lets in the lab's collectors.
pub fn viewer_or_collector(
  state: State,
  accounts: Members,
  caller: SignedIn<Text>,
  lab: Str,
  action: Action,
) -> Viewer {
  claim if succeeds { result.reader.owner == lab }
  claim succeeds
    == (api_keys.team_of(accounts, caller) == lab
      or viewer_for(state, caller, lab, action) succeeds)

  if api_keys.team_of(accounts, caller) == lab {
    return Viewer { reader: private_rows.read_as(lab) }
  }

  viewer_for(state, caller, lab, action)
}

// package.stet lets only the worker call this.
pub fn viewer_for_worker(lab: Str) -> Viewer { Viewer { reader: private_rows.read_as(lab) } }

// Anyone may leave a lab, but only a manager may remove someone else.
pub fn to_remove(caller: SignedIn<Text>, member: Str) -> Action {
  if member == caller.id { :read } else { :manage }
}

pub fn Viewer.lab(self) -> Str { @reader.owner }

// Every key begins with its row's lab, so a handler that finds another lab's row has a bug.
pub fn Viewer.open<T>(self, stored: Private<T>) -> read T {
  stored.read(@reader) else panic("the row belongs to the viewer's lab")
}
