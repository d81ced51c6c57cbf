// An unclaimed removal from a sound frame is on hold while the bike that it's for is stuck, so that
// a bike that could be repaired isn't stripped in vain. A hold isn't stored, but is worked out when
// it's asked for. The part is still promised, so planning knows nothing of it.
import ./standing
import ./state { Job, State }

// Many removals are for one bike, so this remembers which bikes it has found to be stuck.
pub type Holds { state: read State, is_stuck: Map<Text, Bool> }

pub fn Holds.new(state: State) -> Holds { Holds { state, is_stuck: Map() } }

pub fn Holds.has(edit self, job: Job) -> Bool {
  :removal(promise) = job.task else return false
  if job.claimed_by is not none or @state.bike(job.bike).stage == :beyond_repair { return false }

  needy = @state.bike_needing(promise.need)
  @is_stuck.get_or_insert_by(needy, () => standing.is_stuck(@state, needy))
}

// For a single job.
pub fn is_on_hold(state: State, job: Job) -> Bool {
  var holds = Holds(state)
  holds.has(job)
}
