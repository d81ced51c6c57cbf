// Parts that are bought for one need. While its order stands, the need gets no other part, and the
// part goes to no other need.
import error
import json { Json }
import server/http { Request, Response, SignedIn }
import server/saved_state { Tx }
import server/verbs { Verbs }
import ./access
import ./parts { TypedSizes }
import ./planning
import ./state { Label, Order, Part, State }
import ./validity
import ./views { OrderView }

pub fn add_routes(edit router: http.Router<Text>) {
  router.write("POST /orders", add)
  router.read("GET /orders", list)
  router.write("POST /orders/:id/arrived", arrived)
  router.write("DELETE /orders/:id", delete)
}

data NewOrder is Json { need: Text }

fn add(caller: SignedIn<Text>, request: Request, new: NewOrder) -> Response {
  access.write_as_coordinator(request, caller, (state, tx) => {
    id = place(edit state, edit tx, new.need)
    http.json_of(201, views.order(state, id, Order { need: new.need }))
  })
}

// Returns the new order's id.
pub fn place(edit state: State, edit tx: Tx, need_id: Str) -> Text {
  claim if succeeds and validity.is_valid(old state) { validity.is_valid(state) }

  part = error.found(state.parts.get(need_id))
  is_needed =
    part.condition != :good and part.place is :on_bike(bike) and state.bike(bike).wants_parts()
  if not is_needed {
    fail error.conflict("No bike in repair needs that part.", "not_needed")
  }

  if state.is_spoken_for(need_id) {
    fail error.conflict("That need has an order, or someone is working on it.", "in_use")
  }

  id = tx.new_id()
  state.orders.insert(id, Order { need: need_id })
  planning.replan(edit state, edit tx)
  id
}

data OrderList is Json { orders: List<OrderView> }

fn list(caller: SignedIn<Text>, request: Request) -> OrderList {
  access.read(request, caller, :volunteers, state => {
    oldest_first = state.orders.all().to_list()
    OrderList { orders: oldest_first.map(((id, order)) => views.order(state, id, order)) }
  })
}

data Arrival is Json { bin: Label, sizes: TypedSizes }

fn arrived(caller: SignedIn<Text>, request: Request, id: Str, report: Arrival) -> Response {
  access.write_as_volunteer(request, caller, (state, tx) => {
    part_id = receive(edit state, edit tx, id, report.sizes, report.bin)
    http.json_of(200, views.part(state, part_id))
  })
}

// Puts the part in a bin, however full they are, and returns its id. One that doesn't fit is
// ordinary stock.
pub fn receive(edit state: State, edit tx: Tx, id: Str, sizes: TypedSizes, bin: Label) -> Text {
  claim if succeeds and validity.is_valid(old state) { validity.is_valid(state) }

  order = error.found(state.orders.get(id))
  if order.part is not none {
    fail error.conflict("That part has already arrived.", "already_arrived")
  }

  wanted = state.part(order.need).spec
  measured = parts.read_spec(wanted.kind, sizes)
  part_id = tx.new_id()
  state.parts.insert(part_id, Part { spec: measured, condition: :good, place: :in_bin(bin) })
  if parts.fits(measured, wanted) {
    state.orders.put(id, Order { ..order, part: part_id })
  } else {
    state.orders.remove(id)
  }

  planning.replan(edit state, edit tx)
  part_id
}

fn delete(caller: SignedIn<Text>, request: Request, id: Str) -> Response {
  access.write_as_coordinator(request, caller, (state, tx) => {
    cancel(edit state, edit tx, id)
    http.empty(204)
  })
}

// Any part that was kept becomes ordinary stock.
pub fn cancel(edit state: State, edit tx: Tx, id: Str) {
  claim if succeeds and validity.is_valid(old state) { validity.is_valid(state) }

  order = error.found(state.orders.get(id))
  if state.is_in_claimed_job(order.need) {
    fail error.conflict("Someone is fitting that part.", "in_use")
  }

  state.orders.remove(id)
  planning.replan(edit state, edit tx)
}

// An order would outlive its need if the bike stopped being in repair.
pub fn check_has_none(state: State, bike_id: Str) {
  if state.has_orders(bike_id) {
    fail error.conflict("That bike has parts on order.", "has_orders")
  }
}
