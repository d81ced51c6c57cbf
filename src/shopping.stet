// The shopping list. Like a proposal, it's only advice, and is worked out when it's asked for.
import json { Json }
import server/http { Request, SignedIn }
import server/verbs { Verbs }
import ./access
import ./basket { Need, Workshop }
import ./parts { Kind, Price }
import ./planning
import ./proposals
import ./state { State }
import ./views { BikeName, PartView }

pub fn add_routes(edit router: http.Router<Text>) { router.read("GET /shopping", show) }

// In cents.
pub type Budget = Int where 0 <= it <= 100_000_000

data Wanted is http.Query { budget: Budget }

pub data Item is Json { need: PartView, price: Price }
pub data ListedBike is Json { bike: BikeName, cost: Int, buy: List<Item> }
pub data ShoppingList is Json { bikes: List<ListedBike>, total: Int, unpriced: List<Kind> }

fn show(caller: SignedIn<Text>, request: Request, wanted: Wanted) -> ShoppingList {
  access.read(request, caller, :coordinators, state => list(state, wanted.budget))
}

pub fn list(state: State, budget: Budget) -> ShoppingList {
  queue = planning.bikes_to_repair(state)
  demand = planning.open_needs(state, queue)
  needs = demand.map(((_, need)) => {
    Need { spec: need.spec, bike: need.needy_bike(), price: state.prices.get(need.spec.kind.name) }
  })

  on_wrecks = state.bikes_here()
    .filter(((id, _)) => proposals.is_wreck(state, id))
    .flat_map(((id, _)) => state.good_parts_of(id))
  supply = (planning.available_parts(state) + on_wrecks).map(((_, part)) => part.spec)

  shop = Workshop { queue, needs, supply }
  filled = basket.fill(shop, budget)
  bikes = filled.purchases.map(purchase => {
    buy = purchase.buy.map(at => {
      price = shop.needs[at].price else panic("only what has a price is bought")
      Item { need: views.part(state, demand[at].0), price }
    })

    ListedBike { bike: views.bike_name(state, purchase.bike), cost: purchase.cost, buy }
  })

  ShoppingList { bikes, total: filled.total, unpriced: filled.unpriced }
}
