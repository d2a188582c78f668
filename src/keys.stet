// The routes for a lab's keys, which its collectors upload with.
import json { Json }
import server/account
import server/api_keys { Key }
import server/http { Request, Response, SignedIn }
import server/members
import server/verbs { Verbs }
import ./access
import ./paging { Listing }
import ./state { database }

pub fn add_routes(edit router: http.Router<Text>) {
  router.with(members.slow, group => group.write("POST /labs/:lab/keys", create))
  router.read("GET /labs/:lab/keys", list)
  router.write("DELETE /labs/:lab/keys/:key", revoke)
}

// Keys aren't `Private` rows, and even a refusal can say something about them. So a handler mustn't
// reach a lab's keys until it has checked that its caller may manage that lab.
spec fn has_checked(caller: SignedIn<Text>, lab: Str) -> Bool {
  any access.viewer_for(_, who, checked, action) returned _ {
    who.id == caller.id and checked == lab and action == :manage
  }
}

data NewKey is Json { label: Text, password: account.Password? }

// A key outlasts a session, so ten minutes after logging in, this needs the manager's password.
fn create(caller: SignedIn<Text>, request: Request, lab: Str, new: NewKey) -> Response {
  claim before api_keys.create(rights: rights) { rights == :team(lab) and has_checked(caller, lab) }

  _ = access.viewer_for(database.state(), caller, lab, :manage)
  api_keys.create(
    request,
    caller,
    new.password,
    new.label,
    database,
    password_grace: 10m,
    (state, _, key) => {
      // They may have lost their role while this waited.
      _ = access.viewer_for(state, caller, lab, :manage)
      http.json_of(201, key)
    },
    rights: :team(lab),
  )
}

fn list(caller: SignedIn<Text>, request: Request, lab: Str) -> Listing<Key> {
  claim before api_keys.list(_, owner) { owner == :team(lab) and has_checked(caller, lab) }

  accounts = database.members()
  database.read(request, state => {
    viewer = access.viewer_for(state, caller, lab, :manage)
    Listing { items: api_keys.list(accounts, :team(viewer.lab())) }
  })
}

fn revoke(caller: SignedIn<Text>, request: Request, lab: Str, key: Str) -> Response {
  claim before api_keys.revoke(_, owner, _) { owner == :team(lab) and has_checked(caller, lab) }

  database.write(request, caller, (state, tx) => {
    viewer = access.viewer_for(state, caller, lab, :manage)
    api_keys.revoke(edit tx, :team(viewer.lab()), key)
    http.empty(204)
  })
}
