// Keeps the queue in step with the bikes and the bins. This is the only module that releases jobs.
import server/saved_state { Tx }
import ./matching { Need, Offer }
import ./state { Job, Part, Promise, State, Task }

// Works out which jobs there should be, releases the new ones and withdraws the rest. A job that
// has been claimed is left alone, along with its part. Call this after changing a bike or a part,
// or freeing a job.
pub fn replan(edit state: State, edit tx: Tx) {
  // It never gives anyone a job, and never changes one that someone holds.
  claim every id: Text {
    if state.jobs.row(id) is some(job) and job.holder is not none {
      (old state).jobs.row(id) == job
    }
  }

  claim every id: Text {
    if (old state).jobs.row(id) is some(job) and job.holder is not none {
      state.jobs.row(id) == job
    }
  }

  wanted = whole_bike_jobs(state) + repair_jobs(state)
  wanted_tasks = Set.of(wanted.map(job => (job.bike, job.task)))

  var present = Set<(Text, Task)>()
  for id, job in state.jobs.all().to_map() {
    if job.holder is not none or wanted_tasks.has((job.bike, job.task)) {
      present.add((job.bike, job.task))
    } else {
      state.jobs.remove(id)
    }
  }

  for job in wanted {
    if not present.has((job.bike, job.task)) { state.jobs.insert(tx.new_id(), job) }
  }
}

fn whole_bike_jobs(state: State) -> List<Job> {
  claim every job in result { job.holder is none }

  var jobs = List<Job>()
  for (id, bike) in state.bikes_here() {
    if bike.stage == :awaiting_inspection {
      jobs.push(Job { bike: id, task: :inspection, skill: :inspection })
    } else if bike.wants_parts() and state.needs_of(id).is_empty() {
      jobs.push(Job { bike: id, task: :safety_check, skill: :safety_check })
    }
  }

  jobs
}

fn repair_jobs(state: State) -> List<Job> {
  claim every job in result { job.holder is none }

  supply = available_parts(state)
  offers = supply.map(((_, part)) => Offer { spec: part.spec, is_loose: part.place is :in_bin(_) })
  var offer_of = Map<Text, Int>()
  for at, (id, _) in supply { offer_of[id] = at }

  var need_ids = List<Text>(), needs = List<Need>()
  for bike in bikes_to_repair(state) {
    for (id, part) in state.needs_of(bike) {
      if state.is_in_hand(id) { continue }
      promise = state.job_for(id)?.1.task.promise()
      promised = if promise is some(made) { copy offer_of.get(made.part) } else { none }
      need_ids.push(id)
      needs.push(Need { spec: part.spec, bike, promised })
    }
  }

  var jobs = List<Job>()
  for at, choice in matching.assign(needs, offers) {
    (part_id, part) = supply[choice else continue]
    jobs.push(job_to_keep(Promise { need: need_ids[at], part: part_id }, part, needs[at].bike))
  }

  jobs
}

// The good parts in the bins and on approved donors, apart from those that someone is working with.
pub fn available_parts(state: State) -> List<(Text, Part)> {
  var supply = state.loose_parts()
  for (id, bike) in state.bikes_here() {
    if bike.gives_parts() { supply.append(state.good_parts_of(id)) }
  }

  supply.retain(((id, _)) => not state.is_in_hand(id))
  supply
}

fn job_to_keep(promise: Promise, part: Part, needy_bike: Str) -> Job {
  skill = part.spec.kind.skill
  match part.place {
    :in_bin(_) => Job { bike: needy_bike, task: :fitting(promise), skill }
    :on_bike(donor) => Job { bike: donor, task: :removal(promise), skill }
  }
}

// Those with the fewest needs come first, and then those that have waited longest.
pub fn bikes_to_repair(state: State) -> List<Text> {
  needy = state.bikes_here().filter(((_, bike)) => bike.wants_parts())
  needy.map(((id, _)) => (state.needs_of(id).size, id)).sorted().map(((_, id)) => id)
}

// Replans after a removal, starting from the promise that the part was removed for.
pub fn replan_keeping(edit state: State, edit tx: Tx, promise: Promise) {
  bike = state.bike_needing(promise.need)
  state.jobs.insert(tx.new_id(), job_to_keep(promise, state.part(promise.part), bike))
  replan(edit state, edit tx)
}
