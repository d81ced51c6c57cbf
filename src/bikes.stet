// Donated bikes, from when they arrive until they leave.
import error
import json { Json }
import server/http { Request, Response, SignedIn }
import server/saved_state { Tx }
import server/verbs { Verbs }
import ./access
import ./planning
import ./standing
import ./state { Bike, Label, State }
import ./views { BikeSummary, BikeView }

// Five times what the workshop has today. Bikes that have left don't count.
const max_bikes = 200

pub fn add_routes(edit router: http.Router<Text>) {
  router.write("POST /bikes", add)
  router.read("GET /bikes", list)
  router.read("GET /bikes/:id", show)
}

data NewBike is Json { label: Label }

fn add(caller: SignedIn<Text>, request: Request, new: NewBike) -> Response {
  access.write(request, caller, :volunteers, (state, tx) => {
    id = take_in(edit state, edit tx, new.label)
    http.json_of(201, views.bike(state, id))
  })
}

// Returns the new bike's id.
pub fn take_in(edit state: State, edit tx: Tx, label: Label) -> Text {
  if state.bikes.all_by(it => it.here).count() >= max_bikes {
    fail error.conflict("The workshop already has {max_bikes} bikes.", "workshop_full")
  }

  id = tx.new_id()
  state.bikes.insert(id, Bike { label })
  planning.replan(edit state, edit tx)
  id
}

data BikeList is Json { bikes: List<BikeSummary> }

fn list(caller: SignedIn<Text>, request: Request) -> BikeList {
  access.read(request, caller, :volunteers, state => {
    ids = standing.closest_first(state)
    BikeList { bikes: ids.map(id => views.bike_summary(state, id)) }
  })
}

fn show(caller: SignedIn<Text>, request: Request, id: Str) -> BikeView {
  access.read(request, caller, :volunteers, state => {
    _ = error.found(state.bikes.get(id))
    views.bike(state, id)
  })
}
