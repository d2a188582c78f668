// The routes for labs.
import error
import json { Json }
import server/http { Created, Reply, Request, Response, SignedIn }
import server/private_rows { Private }
import server/verbs { Verbs }
import ./state { Lab, LabName, database }

const max_labs_per_founder = 20

pub fn add_routes(edit router: http.Router<Text>) { router.write("POST /labs", create) }

data NewLab is Json { name: LabName }
data LabView is Json { id: Text, name: Text }

fn create(caller: SignedIn<Text>, request: Request, new: NewLab) -> Response {
  database.write(request, caller, (state, tx) => {
    if state.labs.count_by(it => it.founder, tx.user_id) >= max_labs_per_founder {
      fail error.conflict("you've started too many labs", code: "too_many_labs")
    }

    id = tx.new_id()
    state.labs.insert(id, Private(id, Lab { name: new.name, founder: tx.user_id }))
    Created(LabView { id, name: new.name }).respond()
  })
}
