// Which bikes to strip: what the service proposes, and what a coordinator decides.
import error
import json { Json }
import server/http { Request, Response, SignedIn }
import server/saved_state { Tx }
import server/verbs { Verbs }
import ./access
import ./orders
import ./planning
import ./proposals
import ./state { Bike, Decision, State }
import ./validity
import ./views { BikeName, BikeSummary, PartView }

pub fn add_routes(edit router: http.Router<Text>) {
  router.read("GET /proposals", list_proposals)
  router.write("PUT /bikes/:id/decision", set_decision)
}

data SupplyView is Json { part: PartView, need: PartView }
data ProposalView is Json { donor: BikeSummary, supplies: List<SupplyView> }

data ProposalList is Json {
  proposals: List<ProposalView>,
  would_finish: List<BikeName>,
  would_stall: List<BikeName>,
}

fn list_proposals(caller: SignedIn<Text>, request: Request) -> ProposalList {
  access.read(request, caller, :coordinators, state => {
    advice = proposals.propose(state)
    ProposalList {
      proposals: advice.proposals.map(proposal => view(state, proposal)),
      would_finish: advice.would_finish.map(id => views.bike_name(state, id)),
      would_stall: advice.would_stall.map(id => views.bike_name(state, id)),
    }
  })
}

fn view(state: State, proposal: proposals.Proposal) -> ProposalView {
  supplies = proposal.supplies.map(supply => {
    SupplyView { part: views.part(state, supply.part), need: views.part(state, supply.need) }
  })

  ProposalView { donor: views.bike_summary(state, proposal.donor), supplies }
}

data Verdict is Json { decision: Decision, even_if_whole: Bool = false }

fn set_decision(caller: SignedIn<Text>, request: Request, id: Str, given: Verdict) -> Response {
  access.write_as_coordinator(request, caller, (state, tx) => {
    decide(edit state, edit tx, id, given.decision, given.even_if_whole)
    http.json_of(200, views.bike(state, id))
  })
}

// An approval can be taken back. The bike then needs whatever has been stripped from it.
pub fn decide(
  edit state: State,
  edit tx: Tx,
  id: Str,
  decision: Decision,
  even_if_whole: Bool = false,
) {
  claim if succeeds and validity.is_valid(old state) { validity.is_valid(state) }

  // No whole bike is made a donor, unless the coordinator insists.
  claim if state.is_whole(id) and state.bikes.row(id)?.decision == :donor {
    even_if_whole or (old state).bikes.row(id)?.decision == :donor
  }

  bike = error.found(state.bikes.get(id))
  if not bike.is_here() { fail error.conflict("That bike has left.", "wrong_stage") }
  if decision == bike.decision { return }

  if decision == :donor and bike.stage is not (:in_repair | :beyond_repair) {
    fail error.conflict(
      "Only a bike that's inspected and hasn't passed its check can be a donor.",
      "wrong_stage",
    )
  }

  if (decision == :donor or bike.decision == :donor) and state.is_being_worked_on(id) {
    fail error.conflict("Someone is working on that bike.", "in_use")
  }

  if decision == :donor and not even_if_whole and state.is_whole(id) {
    fail error.conflict(
      "That bike needs nothing. Send even_if_whole to strip it anyway.",
      "bike_is_whole",
    )
  }

  if decision == :donor { orders.check_has_none(state, id) }
  state.bikes.put(id, Bike { ..bike, decision })
  planning.replan(edit state, edit tx)
}
