// Donated bikes, from when they arrive until they leave.
import error
import json { Json }
import server/http { Request, Response, SignedIn }
import server/saved_state { Tx }
import server/verbs { Verbs }
import ./access
import ./orders
import ./planning
import ./standing
import ./state { Bike, Label, Stage, State }
import ./validity
import ./views { BikeSummary, BikeView }

// Five times what the workshop has today. Bikes that have left don't count.
const max_bikes = 200

pub fn add_routes(edit router: http.Router<Text>) {
  router.write("POST /bikes", add)
  router.read("GET /bikes", list)
  router.read("GET /bikes/:id", show)
  router.write("POST /bikes/:id/reinspect", reinspect)
  router.write("POST /bikes/:id/ride-out", ride_out)
  router.write("POST /bikes/:id/scrap", scrap)
}

data NewBike is Json { label: Label }

fn add(caller: SignedIn<Text>, request: Request, new: NewBike) -> Response {
  access.write_as_volunteer(request, caller, (state, tx) => {
    id = take_in(edit state, edit tx, new.label)
    http.json_of(201, views.bike(state, id))
  })
}

// Returns the new bike's id.
pub fn take_in(edit state: State, edit tx: Tx, label: Label) -> Text {
  claim if succeeds and validity.is_valid(old state) { validity.is_valid(state) }

  if state.bikes.all_by(it => it.here).count() >= max_bikes {
    fail error.conflict("The workshop already has {max_bikes} bikes.", "workshop_full")
  }

  id = tx.new_id()
  state.bikes.insert(id, Bike { label })
  planning.replan(edit state, edit tx)
  id
}

data BikeList is Json { bikes: List<BikeSummary> }

fn list(caller: SignedIn<Text>, request: Request) -> BikeList {
  access.read(request, caller, :volunteers, state => {
    ids = standing.closest_first(state)
    BikeList { bikes: ids.map(id => views.bike_summary(state, id)) }
  })
}

fn show(caller: SignedIn<Text>, request: Request, id: Str) -> BikeView {
  access.read(request, caller, :volunteers, state => {
    _ = error.found(state.bikes.get(id))
    views.bike(state, id)
  })
}

fn reinspect(caller: SignedIn<Text>, request: Request, id: Str) -> Response {
  answer_move(caller, request, id, :reinspect)
}

fn ride_out(caller: SignedIn<Text>, request: Request, id: Str) -> Response {
  answer_move(caller, request, id, :ride_out)
}

fn scrap(caller: SignedIn<Text>, request: Request, id: Str) -> Response {
  answer_move(caller, request, id, :scrap)
}

fn answer_move(caller: SignedIn<Text>, request: Request, id: Str, move: Move) -> Response {
  access.write_as_coordinator(request, caller, (state, tx) => {
    move_bike(edit state, edit tx, id, move)
    http.json_of(200, views.bike(state, id))
  })
}

// The ways in which a coordinator can change a bike's stage. A new inspection is how a wrong record
// gets corrected.
pub table Move | to: Stage {
  reinspect    | :awaiting_inspection
  ride_out     | :ridden_out
  scrap        | :scrapped
}

// A bike that leaves takes its parts with it.
pub fn move_bike(edit state: State, edit tx: Tx, id: Str, move: Move) {
  claim if succeeds and validity.is_valid(old state) { validity.is_valid(state) }

  bike = error.found(state.bikes.get(id))
  if not bike.is_here() { fail error.conflict("That bike has left.", "wrong_stage") }
  if move == :ride_out and bike.stage != :ready {
    fail error.conflict("That bike hasn't passed its safety check.", "wrong_stage")
  }

  if state.is_being_worked_on(id) {
    fail error.conflict("Someone is working on that bike.", "in_use")
  }

  orders.check_has_none(state, id)
  state.set_stage(id, move.to)
  if move != :reinspect { state.forget_parts(state.parts_on(id)) }
  planning.replan(edit state, edit tx)
}
