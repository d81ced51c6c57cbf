// Replacing an account with a new one, for someone who has forgotten their password. The two then
// count as one person, so a safety check that they did of their own repair is undone.
import error
import json { Json }
import server/http { Request, Response, SignedIn }
import server/saved_state { Tx }
import server/verbs { Verbs }
import ./access
import ./people
import ./planning
import ./queue
import ./state { Bike, lists, Person, Role, State }
import ./validity
import ./views

pub fn add_routes(edit router: http.Router<Text>) { router.write("POST /people/:id/replace", add) }

data Replacement { new_id: Text }
Replacement is Json { new_id as "with" }

fn add(caller: SignedIn<Text>, request: Request, id: Str, given: Replacement) -> Response {
  access.write_as_coordinator(request, caller, (state, tx) => {
    person = hand_over(edit state, edit tx, id, given.new_id)
    tx.withhold_stored_responses(id)
    tx.withhold_stored_responses(given.new_id)
    http.json_of(200, views.person(given.new_id, person))
  })
}

// Both accounts are the same person's, who goes on under the new one. Returns its row.
pub fn hand_over(edit state: State, edit tx: Tx, old_id: Str, new_id: Str) -> Person {
  claim if succeeds and validity.is_valid(old state) { validity.is_valid(state) }

  // Every refusal comes before the first write.
  claim if fails { identical(state, old state) }

  claim if succeeds {
    (old state).people.row(old_id) is some(was)
      and state.people.row(new_id) is some(now)
      and now.role == was.role
      and now.skills == was.skills
      and state.people.row(old_id)?.replaced_by == some(new_id)
  }

  // No bike is left ready that was repaired under one of these accounts and passed under the other.
  claim if succeeds {
    every id: Text {
      if state.bikes.row(id) is some(bike)
          and bike.stage == :ready
          and bike.passed_by is some(checker) {
        not (checker == new_id and bike.repairers.has(old_id))
          and not (checker == old_id and bike.repairers.has(new_id))
      }
    }
  }

  former = error.found(state.people.get(old_id))
  var person = error.found(state.people.get(new_id))
  if old_id == new_id {
    fail error.conflict("An account can't replace itself.", "same_account")
  }

  people.check_is_not_replaced(former)
  people.check_is_not_replaced(person)

  // Losing the last coordinator is always a demotion too, so `would_demote` has to come after it.
  people.check_keeps_a_coordinator(state, person, new_role: former.role)
  if rank(former.role) < rank(person.role) {
    fail error.conflict(
      "That would lower the new account's role. Are the two ids the wrong way round?",
      "would_demote",
    )
  }

  person.role = former.role
  person.skills = former.skills
  person.earlier_accounts += former.earlier_accounts
  person.earlier_accounts.push(old_id)
  state.people.put(new_id, person)
  state.people.put(old_id, Person { ..former, role: :outsider, skills: [], replaced_by: new_id })

  undo_own_checks(edit state, new_id)
  queue.hand_back_barred(edit state, old_id)
  queue.hand_back_barred(edit state, new_id)
  planning.replan(edit state, edit tx)
  person
}

table rank(role: Role) -> Int {
  :outsider    => 0
  :volunteer   => 1
  :coordinator => 2
}

// A bike that they repaired under one account and passed under another waits for a new check.
fn undo_own_checks(edit state: State, person_id: Str) {
  claim every id: Text {
    state.bikes.row(id) == without_own_check(old state, person_id, id)
  }

  bikes = state.bikes_here()
  for done, (id, _) in bikes {
    invariant every other: Text {
      state.bikes.row(other)
        == if lists(bikes[..done], other) {
          without_own_check(old state, person_id, other)
        } else {
          (old state).bikes.row(other)
        }
    }

    if state.has_passed_own_repair(person_id, id) { state.set_stage(id, :in_repair) }
  }
}

spec fn without_own_check(state: State, person_id: Str, bike_id: Str) -> Bike? {
  bike = try state.bikes.row(bike_id)
  if state.has_passed_own_repair(person_id, bike_id) {
    Bike { ..bike, stage: :in_repair }
  } else {
    bike
  }
}
