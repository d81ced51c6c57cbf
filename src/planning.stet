// Keeps the queue in step with the bikes and the bins. This is the only module that releases jobs.
part proofs/planning

import server/saved_state { Tx }
import ./matching { Need, Offer }
import ./state { Job, Jobs, lists, Order, Part, Promise, State }
import ./validity

// Works out which jobs there should be, releases the new ones and withdraws the rest. A job that
// has been claimed is left alone, along with its part. Call this after changing a bike, a part or
// an order, or freeing a job.
pub fn replan(edit state: State, edit tx: Tx) {
  // It never gives anyone a job, and never changes one that someone has claimed.
  claim every id: Text {
    if state.jobs.row(id) is some(job) and job.claimed_by is not none {
      (old state).jobs.row(id) == job
    }
  }

  claim every id: Text {
    if (old state).jobs.row(id) is some(job) and job.claimed_by is not none {
      state.jobs.row(id) == job
    }
  }

  // However the unclaimed jobs stood, afterward they're all sound, and none clashes with another.
  claim if validity.can_be_planned(old state) { validity.is_valid(state) }

  wanted = wanted_jobs(state)
  set_unclaimed_jobs(edit state.jobs, edit tx, wanted)
  prove if validity.can_be_planned(old state) { validity.has_sound_jobs(state) }
  proof still_use_up_the_bins(old state, state, wanted)
}

// Replans after a removal, so that the part goes to the need that it was taken off for, unless
// the rules give it to another.
//
// The fitting that's inserted is only a preference. `repair_jobs` tells the matching what each need
// is promised now, and the matching keeps every promise that it can. If it can't keep this one,
// `replan` withdraws the fitting before anyone has seen it.
pub fn replan_keeping(edit state: State, edit tx: Tx, promise: Promise) {
  bike = state.bike_needing(promise.need)
  state.jobs.insert(tx.new_id(), job_to_keep(promise, state.part(promise.part), bike))
  replan(edit state, edit tx)
}

// The unclaimed jobs that there should be.
fn wanted_jobs(state: State) -> List<Job> {
  claim every job in result { job.claimed_by is none }
  claim if validity.can_be_planned(state) {
    none_clash(result) and every job in result { may_release(state, job) }
  }

  claim any group: List<Text> { use_up_the_bins(state, result, group) }

  kept = kept_fittings(state)
  prove if validity.can_be_planned(state) {
    none_clash(kept) and every job in kept { may_release(state, job) }
  }

  whole_bike_jobs(state) + kept + repair_jobs(state)
}

// A job that's already there keeps its id.
fn set_unclaimed_jobs(edit jobs: Jobs, edit tx: Tx, wanted: [Job]) {
  proved require every job in wanted { job.claimed_by is none }
  claim has_same_claims(jobs, old jobs) and releases_once(jobs, wanted)
  claim every job in wanted { is_released(jobs, job) }

  var missing = Set.of(wanted)
  present = jobs.all().to_map()
  for id, job in present {
    invariant has_same_claims(jobs, old jobs)
    invariant every other: Job {
      if missing.has(other) { wanted.has(other) }
    }

    invariant every other: Text {
      if _rest.has(other) {
        jobs.row(other) == (old jobs).row(other)
      } else if jobs.row(other) is some(kept) and kept.claimed_by is none {
        wanted.has(kept) and not missing.has(kept) and every third: Text {
          _rest.has(third) or jobs.row(third) != kept or third == other
        }
      } else {
        true
      }
    }

    invariant every other in wanted {
      missing.has(other) or any kept: Text { not _rest.has(kept) and jobs.row(kept) == other }
    }

    if job.claimed_by is none and not missing.swap_remove(job) { jobs.remove(id) }
  }

  for done, job in wanted {
    invariant has_same_claims(jobs, old jobs) and releases_once(jobs, wanted)
    invariant every other in wanted { missing.has(other) != is_released(jobs, other) }
    invariant every at in 0..done { not missing.has(wanted[at]) }

    if missing.swap_remove(job) { jobs.insert(tx.new_id(), job) }
  }
}

fn whole_bike_jobs(state: State) -> List<Job> {
  claim every job in result {
    job.claimed_by is none and job.task.promise() is none and may_release(state, job)
  }

  var jobs = List<Job>()
  for (id, bike) in state.bikes_here() {
    job = if bike.stage == :awaiting_inspection {
      Job { bike: id, task: :inspection, skill: :inspection }
    } else if bike.wants_parts() and state.needs_of(id).is_empty() {
      Job { bike: id, task: :safety_check, skill: :safety_check }
    } else {
      continue
    }

    if state.jobs_on(id).all(((_, other)) => other.claimed_by is none) { jobs.push(job) }
  }

  jobs
}

// A part that arrived for an order goes straight to its need.
fn kept_fittings(state: State) -> List<Job> {
  claim every job in result { is_kept_fitting(state, job) }

  var jobs = List<Job>()
  orders = state.orders.all().to_map()
  for _, Order { need, part } in orders {
    invariant every job in jobs { is_kept_fitting(state, job) }

    kept = part else continue
    if state.is_in_claimed_job(need) { continue }
    skill = state.part(kept).spec.kind.skill
    promise = Promise { need, part: kept }
    jobs.push(Job { bike: state.bike_needing(need), task: :fitting(promise), skill })
  }

  jobs
}

// A removal or a fitting for each open need that the matching finds a part for.
fn repair_jobs(state: State) -> List<Job> {
  claim every job in result { job.claimed_by is none and is_shared_out(state, job) }
  claim if validity.can_be_planned(state) {
    none_clash(result) and every job in result { may_release(state, job) }
  }

  claim any group: List<Text> { use_up_the_bins(state, result, group) }

  (demand, supply) = (open_needs(state, bikes_to_repair(state)), available_parts(state))
  (needs, offers) = for_matching(state, demand, supply)
  chosen = matching.assign(needs, offers)
  jobs = jobs_for(chosen, demand, supply)
  proof makes_sound_jobs(state, demand, supply, needs, offers, chosen, jobs)
  jobs
}

// The same rows as the matching takes them, with the part that each need is promised now.
fn for_matching(
  state: State,
  demand: [(Text, Part)],
  supply: [(Text, Part)],
) -> (List<Need>, List<Offer>) {
  claim stand_for(result.0, result.1, demand, supply)

  offers = supply.map(((_, part)) => Offer { spec: part.spec, is_loose: part.place is :in_bin(_) })
  var offer_of = Map<Text, Int>()
  for at, (id, _) in supply { offer_of[id] = at }

  needs = demand.map(((id, need)) => {
    promise = state.job_for(id)?.1.task.promise()
    promised = if promise is some(made) { copy offer_of.get(made.part) } else { none }
    Need { spec: need.spec, bike: need.needy_bike(), promised }
  })

  (needs, offers)
}

fn jobs_for(chosen: [Int?], demand: [(Text, Part)], supply: [(Text, Part)]) -> List<Job> {
  claim carry_out(result, chosen, demand, supply)

  var jobs = List<Job>()
  for at, choice in chosen {
    (part_id, part) = supply[choice else continue]
    (need_id, need) = demand[at]
    jobs.push(job_to_keep(Promise { need: need_id, part: part_id }, part, need.needy_bike()))
  }

  jobs
}

fn job_to_keep(promise: Promise, part: Part, needy_bike: Str) -> Job {
  skill = part.spec.kind.skill
  match part.place {
    :in_bin(_) => Job { bike: needy_bike, task: :fitting(promise), skill }
    :on_bike(donor) => Job { bike: donor, task: :removal(promise), skill }
  }
}

// These bikes' needs, in order, apart from those that have a claimed job or an order.
pub fn open_needs(state: State, bikes: [Text]) -> List<(Text, Part)> {
  claim if bikes.all_distinct(id => id) { state.has_parts(result) }
  claim every (id, need) in result {
    need.condition != :good
      and not state.is_claimed(id)
      and not state.is_ordered(id)
      and any bike in bikes { state.is_on(id, bike) }
  }

  var needs = List<(Text, Part)>()
  for done, bike in bikes {
    invariant if bikes.all_distinct(id => id) { state.has_parts(needs) }
    invariant every (id, need) in needs {
      need.condition != :good and any at in 0..done { state.is_on(id, bikes[at]) }
    }

    needs.append(state.needs_of(bike))
  }

  needs.retain(((id, _)) => not state.is_spoken_for(id))
  needs
}

// The good parts in the bins and on approved donors, apart from those that a claimed job or an
// order has.
pub fn available_parts(state: State) -> List<(Text, Part)> {
  claim state.has_parts(result)
  claim every (id, part) in result {
    not state.is_claimed(id) and not state.is_ordered(id) and may_take(state, part)
  }

  claim every id: Text {
    if state.is_loose(id) and not state.is_claimed(id) and not state.is_ordered(id) {
      lists(result, id)
    }
  }

  var supply = state.loose_parts()
  bikes = state.bikes_here()
  for done, (id, bike) in bikes {
    invariant state.has_parts(supply)
    invariant every (part_id, part) in supply {
      may_take(state, part)
        and (state.is_loose(part_id) or any at in 0..done { state.is_on(part_id, bikes[at].0) })
    }

    if bike.gives_parts() { supply.append(state.good_parts_of(id)) }
  }

  supply.retain(((id, _)) => not state.is_spoken_for(id))
  supply
}

// Those with the fewest needs come first, and then those that have waited longest.
pub fn bikes_to_repair(state: State) -> List<Text> {
  claim result.all_distinct(id => id)
  claim every id in result { state.bikes.row(id) is some(bike) and bike.wants_parts() }

  needy = state.bikes_here().filter(((_, bike)) => bike.wants_parts())
  needy.map(((id, _)) => (state.needs_of(id).size, id)).sorted().map(((_, id)) => id)
}
