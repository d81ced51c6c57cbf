// What the tests ask of any workshop that has just been planned.
import server/saved_state
import ./planning
import ./rules
import ./state { State }

// No stuck bike delays another, and planning again would withdraw no job.
pub fn expect_steady(state: State) {
  expect rules.stuck_bikes_delay_nobody(State {}, state)
  var again = copy state, tx = saved_state.fake_tx("ann", Moment.from_seconds(2_000_000))
  planning.replan(edit again, edit tx)
  expect again.jobs.all().to_list() == state.jobs.all().to_list()
}
