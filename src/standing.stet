// How close each bike is to riding out.
import ./state { Bike, Job, Part, State }

// The needs that have no order, and no promise of a part in the bins or on an approved donor.
pub fn shortages(state: State, bike_id: Str) -> List<(Text, Part)> {
  state.needs_of(bike_id)
    .filter(((id, _)) => state.job_for(id) is none and state.order_for(id) is none)
}

// How many of the bike's ordered parts have yet to arrive.
pub fn on_order(state: State, bike_id: Str) -> Int {
  state.needs_of(bike_id)
    .count(((id, _)) => state.order_for(id) is some(order) and order.part is none)
}

pub fn is_stuck(state: State, bike_id: Str) -> Bool {
  claim result == any id: Text { is_shortage(state, id, bike_id) }

  not shortages(state, bike_id).is_empty()
}

pub spec fn is_shortage(state: State, part_id: Str, bike_id: Str) -> Bool {
  state.is_on(part_id, bike_id)
    and state.parts.row(part_id)?.condition != :good
    and not state.is_ordered(part_id)
    and every id: Text {
      if state.jobs.row(id) is some(job) { not job.names(part_id) }
    }
}

// The ids of the bikes in the workshop, closest first. Among those in repair, a shortage counts for
// more than any amount of work that can already be done.
pub fn closest_first(state: State) -> List<Text> {
  keys = state.bikes_here().map(((id, bike)) => {
    (group_of(bike), shortages(state, id).size, state.needs_of(id).size, id)
  })

  keys.sorted().map(key => key.3)
}

fn group_of(bike: Bike) -> Int {
  if bike.decision == :donor { return 4 }
  match bike.stage {
    :ridden_out | :ready => 0
    :in_repair => 1
    :awaiting_inspection => 2
    :beyond_repair | :scrapped => 3
  }
}

// Every job, starting with those that help the closest bike.
pub fn most_useful_first(state: State) -> List<(Text, Job)> {
  var rank = Map<Text, Int>()
  for at, id in closest_first(state) { rank[id] = at }

  var jobs = state.jobs.all().to_list()
  jobs.sort_by_int(
    ((_, job)) => rank.get(bike_helped(state, job)) else panic("a job's bike is here")
  )
  jobs
}

fn bike_helped(state: State, job: Job) -> Text {
  if job.task is :removal(promise) { state.bike_needing(promise.need) } else { job.bike }
}
