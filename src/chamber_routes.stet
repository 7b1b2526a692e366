// Setting up a chamber.
import json { Json }
import server/http { Created, Reply, Request, Response, SignedIn }
import server/private_rows { Private }
import server/verbs { Verbs }
import ./chamber { Chamber, Name }
import ./state { database }

pub fn add_routes(edit router: http.Router<Text>) { router.write("POST /chambers", create) }

data NewChamber is Json { name: Name }
data ChamberView is Json { id: Text, name: Text }

fn create(caller: SignedIn<Text>, request: Request, new: NewChamber) -> Response {
  database.write(request, caller, (state, tx) => {
    id = tx.new_id()
    state.chambers.insert(id, Private(id, Chamber { name: new.name, speaker: tx.user_id }))
    Created(ChamberView { id, name: new.name }).respond()
  })
}
