// What a new part of each kind costs.
import error
import json { Json }
import server/http { Request, Response, SignedIn }
import server/verbs { Verbs }
import ./access
import ./parts { Kind, Price }

pub fn add_routes(edit router: http.Router<Text>) {
  router.read("GET /prices", list)
  router.write("PUT /prices/:kind", set)
  router.write("DELETE /prices/:kind", delete)
}

data PriceList is Json { prices: Map<Text, Price> }

fn list(caller: SignedIn<Text>, request: Request) -> PriceList {
  access.read(request, caller, :volunteers, state => {
    PriceList { prices: state.prices.all().to_map() }
  })
}

data NewPrice is Json { price: Price }
data PriceView is Json { kind: Kind, price: Price }

fn set(caller: SignedIn<Text>, request: Request, kind: Str, new: NewPrice) -> Response {
  access.write_as_coordinator(request, caller, (state, _) => {
    known = error.found(Kind.from_name(kind))
    state.prices.put(known.name, new.price)
    http.json_of(200, PriceView { kind: known, price: new.price })
  })
}

fn delete(caller: SignedIn<Text>, request: Request, kind: Str) -> Response {
  access.write_as_coordinator(request, caller, (state, _) => {
    state.prices.remove(error.found(Kind.from_name(kind)).name)
    http.empty(204)
  })
}
