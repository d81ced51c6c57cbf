// The loose parts in the bins. Only good ones are kept there.
import error
import json { Json }
import server/http { Request, Response, SignedIn }
import server/saved_state { Tx }
import server/verbs { Verbs }
import ./access
import ./parts { Kind, Spec, TypedSizes }
import ./planning
import ./state { Label, Part, State }
import ./validity
import ./views { PartView }

const max_loose_parts = 2_000

pub fn add_routes(edit router: http.Router<Text>) {
  router.write("POST /stock", add)
  router.read("GET /stock", list)
  router.write("DELETE /stock/:id", delete)
}

data NewPart is Json { kind: Kind, sizes: TypedSizes, bin: Label }

fn add(caller: SignedIn<Text>, request: Request, new: NewPart) -> Response {
  access.write_as_volunteer(request, caller, (state, tx) => {
    id = shelve(edit state, edit tx, parts.read_spec(new.kind, new.sizes), new.bin)
    http.json_of(201, views.part(state, id))
  })
}

// Returns the new part's id.
pub fn shelve(edit state: State, edit tx: Tx, spec: Spec, bin: Label) -> Text {
  claim if succeeds and validity.is_valid(old state) { validity.is_valid(state) }

  if state.parts.all_by(it => it.loose_kind).count() >= max_loose_parts {
    fail error.conflict("The bins already hold {max_loose_parts} parts.", "bins_full")
  }

  id = tx.new_id()
  state.parts.insert(id, Part { spec, condition: :good, place: :in_bin(bin) })
  planning.replan(edit state, edit tx)
  id
}

data StockList is Json { parts: List<PartView> }

fn list(caller: SignedIn<Text>, request: Request) -> StockList {
  access.read(request, caller, :volunteers, state => {
    by_kind = state.parts.all_by(it => it.loose_kind).keys()
    StockList { parts: by_kind.map(id => views.part(state, id)) }
  })
}

fn delete(caller: SignedIn<Text>, request: Request, id: Str) -> Response {
  access.write_as_volunteer(request, caller, (state, tx) => {
    discard(edit state, edit tx, id)
    http.empty(204)
  })
}

// For a part that's lost, sold, faulty or wrongly recorded.
pub fn discard(edit state: State, edit tx: Tx, id: Str) {
  claim if succeeds and validity.is_valid(old state) { validity.is_valid(state) }

  if state.parts.get(id)?.place is not some(:in_bin(_)) { fail error.not_found() }
  if state.is_in_claimed_job(id) {
    fail error.conflict("Someone is fitting that part.", "in_use")
  }

  state.remove_loose_part(id)
  planning.replan(edit state, edit tx)
}
