// A repair queue for a community bicycle workshop. NOTES.md lists what must never happen, and
// `State.rules` refuses any change that would let it.

import cores
import settings
import system
import server/auth
import server/config
import server/http
import server/members
import server/rules
import server/saved_state
import ./accounts
import ./bikes
import ./donors
import ./jobs
import ./orders
import ./people
import ./planning
import ./prices
import ./replacements
import ./shopping
import ./stock
import ./state { database }

fn add_routes(edit router: http.Router<Text>) {
  accounts.add_routes(edit router)

  // Planning takes a third of a second at the workshop's limits, and all of it is inside a change.
  router.with(http.Options { cpu: 5s }, group => {
    people.add_routes(edit group)
    replacements.add_routes(edit group)
    bikes.add_routes(edit group)
    donors.add_routes(edit group)
    stock.add_routes(edit group)
    jobs.add_routes(edit group)
    prices.add_routes(edit group)
    shopping.add_routes(edit group)
    orders.add_routes(edit group)
  })

  router.health("/healthz", () => true)
}

fn sign_in(request: http.SignInRequest) -> auth.SignIn<Text> {
  members.identify_caller(request, database.members())
}

// HOSTS lists the names that the server answers to, and DATA is the folder for its data.
fn main() {
  system.private_file_modes()  // so that this machine's other users can't read what it saves
  host = settings.host("HOST") else "127.0.0.1"
  port = settings.port("PORT") else 8080

  http_config = http.Config {
    max_body: 65_536,
    logged_params: ["id"],  // The log shows each write's :id, so it mustn't be a secret.
  }

  // Check the settings first, since opening the data may upgrade it, and that can't be undone.
  http_config.validate(host)
  with saved_state.Store = database.open() {
    people.add_coordinator_from_settings()

    // An earlier release may have left promises that today's rules don't allow.
    database.change(rules.no_caller(), (state, tx) => planning.replan(edit state, edit tx))

    // Up to four cores serve requests. They share what's provided above, and each has its own
    // copy of anything that's created inside this call.
    cores.each(config.core_count(port), _ => {
      http.serve(
        host,
        port,
        http_config,
        sign_in,
        http.coded_errors,
        add_routes,
        store: database.upkeep(),
      )
    })
  }
}
