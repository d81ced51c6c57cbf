// Parts that are bought for one need. While its order stands, the need gets no other part.
import error
import json { Json }
import server/http { Request, Response, SignedIn }
import server/saved_state { Tx }
import server/verbs { Verbs }
import ./access
import ./planning
import ./state { Order, State }
import ./validity
import ./views { OrderView }

pub fn add_routes(edit router: http.Router<Text>) {
  router.write("POST /orders", add)
  router.read("GET /orders", list)
  router.write("DELETE /orders/:id", delete)
}

data NewOrder is Json { need: Text }

fn add(caller: SignedIn<Text>, request: Request, new: NewOrder) -> Response {
  access.write_as_coordinator(request, caller, (state, tx) => {
    id = place(edit state, edit tx, new.need)
    http.json_of(201, views.order(state, id, Order { need: new.need }))
  })
}

// Returns the new order's id.
pub fn place(edit state: State, edit tx: Tx, need_id: Str) -> Text {
  claim if succeeds and validity.is_valid(old state) { validity.is_valid(state) }

  part = error.found(state.parts.get(need_id))
  is_needed =
    part.condition != :good and part.place is :on_bike(bike) and state.bike(bike).wants_parts()
  if not is_needed {
    fail error.conflict("No bike in repair needs that part.", "not_needed")
  }

  if state.is_spoken_for(need_id) {
    fail error.conflict("That need has an order, or someone is working on it.", "in_use")
  }

  id = tx.new_id()
  state.orders.insert(id, Order { need: need_id })
  planning.replan(edit state, edit tx)
  id
}

data OrderList is Json { orders: List<OrderView> }

fn list(caller: SignedIn<Text>, request: Request) -> OrderList {
  access.read(request, caller, :volunteers, state => {
    oldest_first = state.orders.all().to_list()
    OrderList { orders: oldest_first.map(((id, order)) => views.order(state, id, order)) }
  })
}

fn delete(caller: SignedIn<Text>, request: Request, id: Str) -> Response {
  access.write_as_coordinator(request, caller, (state, tx) => {
    cancel(edit state, edit tx, id)
    http.empty(204)
  })
}

pub fn cancel(edit state: State, edit tx: Tx, id: Str) {
  claim if succeeds and validity.is_valid(old state) { validity.is_valid(state) }

  _ = error.found(state.orders.get(id))
  state.orders.remove(id)
  planning.replan(edit state, edit tx)
}

// An order would outlive its need if the bike stopped being in repair.
pub fn check_has_none(state: State, bike_id: Str) {
  if state.has_orders(bike_id) {
    fail error.conflict("That bike has parts on order.", "has_orders")
  }
}
