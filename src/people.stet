// The workshop's people.
import json { Json }
import server/http { SignedIn }
import server/verbs { Verbs }
import ./state { database, Person, Role }

pub fn add_routes(edit router: http.Router<Text>) { router.read("GET /me", show_me) }

data PersonView is Json { id: Text, name: Text, role: Role }

fn view(id: Str, person: Person) -> PersonView {
  PersonView { id, name: person.name, role: person.role }
}

// This is all that an outsider may see.
fn show_me(caller: SignedIn<Text>) -> PersonView {
  view(caller.id, database.state().people.get(caller.id) else panic("joining saves a person"))
}
