// The workshop's people, and the roles and skills that coordinators give them.
import error
import json { Json }
import server/config
import server/http { Request, Response, SignedIn }
import server/members
import server/saved_state { Draft, Tx }
import server/verbs { Verbs }
import ./access
import ./paging { PageQuery }
import ./parts { Skill }
import ./planning
import ./queue
import ./state { database, Person, Role, State }
import ./validity
import ./views { PersonView }

pub fn add_routes(edit router: http.Router<Text>) {
  router.read("GET /me", show_me)
  router.read("GET /people", list)
  router.write("PUT /people/:id", set_appointment)
}

// This is all that an outsider may see.
fn show_me(caller: SignedIn<Text>) -> PersonView {
  views.person(
    caller.id,
    database.state().people.get(caller.id) else panic("joining saves a person"),
  )
}

data PeopleView is Json { people: List<PersonView>, next: Text? }

fn list(caller: SignedIn<Text>, request: Request, query: PageQuery) -> PeopleView {
  access.read(request, caller, :coordinators, state => {
    page =
      state.people.all().page(query.from, query.limit, (id, person) => views.person(id, person))
    PeopleView { people: page.items, next: page.next }
  })
}

data Appointment is Json { role: Role, skills: List<Skill> }

fn set_appointment(
  caller: SignedIn<Text>,
  request: Request,
  id: Str,
  given: Appointment,
) -> Response {
  access.write_as_coordinator(request, caller, (state, tx) => {
    person = set_role(edit state, edit tx, id, given.role, given.skills)
    tx.withhold_stored_responses(id)
    http.json_of(200, views.person(id, person))
  })
}

pub fn set_role(edit state: State, edit tx: Tx, id: Str, role: Role, skills: [Skill]) -> Person {
  claim if succeeds and validity.is_valid(old state) { validity.is_valid(state) }

  var person = error.found(state.people.get(id))
  check_is_not_replaced(person)
  check_keeps_a_coordinator(state, person, new_role: role)

  person.role = role
  person.skills = Skill.all.filter(skill => role != :outsider and skills.has(skill))
  state.people.put(id, person)

  queue.hand_back_barred(edit state, id)
  planning.replan(edit state, edit tx)
  person
}

pub fn check_is_not_replaced(person: Person) {
  if person.replaced_by is not none {
    fail error.conflict("That account has been replaced.", "replaced")
  }
}

pub fn check_keeps_a_coordinator(state: State, person: Person, new_role: Role) {
  steps_down = person.role == :coordinator and new_role != :coordinator
  if steps_down and state.people.count_by(it => it.role, Role.coordinator.name) == 1 {
    fail error.conflict("The workshop needs a coordinator.", "last_coordinator")
  }
}

// At every start, adds the coordinator that the settings name, unless that name is taken. That's
// how a new server gets its first, since a stranger could take it over if the role went to whoever
// joined first. It's also the way back in if every coordinator has lost their password.
pub fn add_coordinator_from_settings() {
  members.add_admin_from_env_with(
    "COORDINATOR_NAME",
    "COORDINATOR_PASSWORD",
    database,
    (Draft { state, tx }, member) => {
      state.people.insert(tx.user_id, Person { name: member.name, role: :coordinator })
    },
  )

  if database.state().people.size() == 0 {
    fail config.invalid("COORDINATOR_NAME", "set it and COORDINATOR_PASSWORD for the first start")
  }
}
