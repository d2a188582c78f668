// The routes for labs and their members.
import error
import json { Json }
import server/http { Created, Reply, Request, Response, SignedIn }
import server/private_rows { Private }
import server/verbs { Verbs }
import ./access
import ./paging { Listing, Paging }
import ./state { Lab, LabName, Role, database }

const max_labs_per_founder = 20

pub fn add_routes(edit router: http.Router<Text>) {
  router.write("POST /labs", create)
  router.read("GET /labs", list)
  router.read("GET /labs/:lab/members", list_members)
  router.write("POST /labs/:lab/members", set_member)
  router.write("DELETE /labs/:lab/members/:member", remove_member)
}

data NewLab is Json { name: LabName }
data LabView is Json { id: Text, name: Text, role: Role }

fn create(caller: SignedIn<Text>, request: Request, new: NewLab) -> Response {
  database.write(request, caller, (state, tx) => {
    if state.labs.count_by(it => it.founder, tx.user_id) >= max_labs_per_founder {
      fail error.conflict("you've started too many labs", code: "too_many_labs")
    }

    id = tx.new_id()
    state.labs.insert(id, Private(id, Lab { name: new.name, founder: tx.user_id }))
    state.set_role(id, tx.user_id, :manager)
    Created(LabView { id, name: new.name, role: :manager }).respond()
  })
}

fn list(caller: SignedIn<Text>, request: Request, wanted: Paging) -> Listing<LabView> {
  database.read(request, state => {
    page = state.labs_of(caller.id, wanted.cursor, wanted.limit)
    items = page.items.map(((id, role)) => {
      viewer = access.viewer_for(state, caller, id, :read)
      lab = state.labs.get(id) else panic("a lab is never removed")
      LabView { id, name: viewer.open(lab).name, role }
    })

    Listing { items, next: page.next }
  })
}

data MemberView is Json { id: Text, name: Text, role: Role }

fn list_members(caller: SignedIn<Text>, request: Request, lab: Str) -> Listing<MemberView> {
  seats = database.read(request, state => {
    viewer = access.viewer_for(state, caller, lab, :read)
    state.seats_in(viewer.lab())
  })

  accounts = database.members()
  items = seats.map((((_, id), role)) => {
    MemberView { id, name: accounts.get(id)?.name else panic("an account is never removed"), role }
  })

  Listing { items }
}

data NewMember is Json { name: Text, role: Role }

// Adds someone who has an account, or changes their role.
fn set_member(caller: SignedIn<Text>, request: Request, lab: Str, new: NewMember) -> Response {
  database.write(request, caller, (state, tx) => {
    viewer = access.viewer_for(state, caller, lab, :manage)
    account = tx.members.by_name(new.name) else fail error.not_found("nobody has that name")
    state.set_role(viewer.lab(), account.id, new.role)
    http.json_of(200, MemberView { id: account.id, name: account.name, role: new.role })
  })
}

fn remove_member(caller: SignedIn<Text>, request: Request, lab: Str, member: Str) -> Response {
  database.write(request, caller, (state, tx) => {
    viewer = access.viewer_for(state, caller, lab, access.to_remove(caller, member))
    _ = error.found(state.role_of(viewer.lab(), member))
    state.remove_member(viewer.lab(), member)
    tx.withhold_stored_responses(member)
    http.empty(204)
  })
}
