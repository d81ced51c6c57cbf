// Keeps the queue in step with the bikes and the bins. This is the only module that releases jobs.
import server/saved_state { Tx }
import ./matching { Need, Offer }
import ./state { Job, Part, Promise, State, Task }

// Works out which jobs there should be, releases the new ones and withdraws the rest. A job that
// has been claimed is left alone, along with its part. Call this after changing a bike or a part,
// or freeing a job.
pub fn replan(edit state: State, edit tx: Tx) {
  wanted = whole_bike_jobs(state) + repair_jobs(state)
  wanted_tasks = Set.of(wanted.map(job => (job.bike, job.task)))

  var present = Set<(Text, Task)>()
  for id, job in state.jobs.all().to_map() {
    if job.holder is not none or wanted_tasks.has((job.bike, job.task)) {
      present.add((job.bike, job.task))
    } else {
      state.jobs.remove(id)
    }
  }

  for job in wanted {
    if not present.has((job.bike, job.task)) { state.jobs.insert(tx.new_id(), job) }
  }
}

fn whole_bike_jobs(state: State) -> List<Job> {
  var jobs = List<Job>()
  for id, bike in state.bikes.all_by(it => it.here).to_map() {
    if bike.stage == :awaiting_inspection {
      jobs.push(Job { bike: id, task: :inspection, skill: :inspection })
    }
  }

  jobs
}

fn repair_jobs(state: State) -> List<Job> {
  supply = state.loose_parts().filter(((id, _)) => not is_in_hand(state, id))
  offers = supply.map(((_, part)) => Offer { spec: part.spec, is_loose: part.place is :in_bin(_) })
  var offer_of = Map<Text, Int>()
  for at, (id, _) in supply { offer_of[id] = at }

  var need_ids = List<Text>(), needs = List<Need>()
  for bike in bikes_to_repair(state) {
    for (id, part) in state.needs_of(bike) {
      if is_in_hand(state, id) { continue }
      promise = state.job_for(id)?.1.task.promise()
      promised = if promise is some(made) { copy offer_of.get(made.part) } else { none }
      need_ids.push(id)
      needs.push(Need { spec: part.spec, bike, promised })
    }
  }

  var jobs = List<Job>()
  for at, choice in matching.assign(needs, offers) {
    (part_id, part) = supply[choice else continue]
    jobs.push(job_to_keep(Promise { need: need_ids[at], part: part_id }, part, needs[at].bike))
  }

  jobs
}

fn job_to_keep(promise: Promise, part: Part, needy_bike: Str) -> Job {
  Job { bike: needy_bike, task: :fitting(promise), skill: part.spec.kind.skill }
}

// Those with the fewest needs come first, and then those that have waited longest.
fn bikes_to_repair(state: State) -> List<Text> {
  ids = state.bikes.all_by(it => it.here).keys().filter(id => state.bike(id).stage == :in_repair)
  ids.map(id => (state.needs_of(id).size, id)).sorted().map(((_, id)) => id)
}

// Whether someone has claimed the job for this part or need.
pub fn is_in_hand(state: State, part_id: Str) -> Bool {
  state.job_for(part_id)?.1.holder is not none
}
