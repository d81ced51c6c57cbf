// A coordinator's decisions about which bikes to strip.
import error
import json { Json }
import server/http { Request, Response, SignedIn }
import server/saved_state { Tx }
import server/verbs { Verbs }
import ./access
import ./planning
import ./state { Bike, Decision, State }
import ./views

pub fn add_routes(edit router: http.Router<Text>) {
  router.write("PUT /bikes/:id/decision", set_decision)
}

data Verdict is Json { decision: Decision }

fn set_decision(caller: SignedIn<Text>, request: Request, id: Str, given: Verdict) -> Response {
  access.write(request, caller, :coordinators, (state, tx) => {
    decide(edit state, edit tx, id, given.decision)
    http.json_of(200, views.bike(state, id))
  })
}

// An approval can be taken back. The bike then needs whatever has been stripped from it.
pub fn decide(edit state: State, edit tx: Tx, id: Str, decision: Decision) {
  bike = error.found(state.bikes.get(id))
  if not bike.is_here() { fail error.conflict("That bike has left.", "wrong_stage") }
  if decision == bike.decision { return }

  if decision == :donor and bike.stage is not (:in_repair | :beyond_repair) {
    fail error.conflict(
      "Only a bike that's inspected and unfinished can be a donor.",
      "wrong_stage",
    )
  }

  if (decision == :donor or bike.decision == :donor) and state.is_being_worked_on(id) {
    fail error.conflict("Someone is working on that bike.", "in_use")
  }

  state.bikes.put(id, Bike { ..bike, decision })
  planning.replan(edit state, edit tx)
}
