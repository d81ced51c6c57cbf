// Keeps the queue in step with the bikes and the bins. This is the only module that releases jobs.
part proofs/planning

import server/saved_state { Tx }
import ./matching { Need, Offer }
import ./state { Job, Jobs, lists, Order, Part, Promise, State }
import ./validity

// Works out which jobs there should be, releases the new ones and withdraws the rest. A job that
// has been claimed is left alone, along with its part. Call this after changing a bike, a part or
// an order, or freeing a job.
pub fn replan(edit state: State, edit tx: Tx) {
  // It never gives anyone a job, and never changes one that someone has claimed.
  claim every id: Text {
    if state.jobs.row(id) is some(job) and job.claimed_by is not none {
      (old state).jobs.row(id) == job
    }
  }

  claim every id: Text {
    if (old state).jobs.row(id) is some(job) and job.claimed_by is not none {
      state.jobs.row(id) == job
    }
  }

  // However the unclaimed jobs stood, afterward they're all sound, and none clashes with another.
  claim if validity.can_be_planned(old state) { validity.is_valid(state) }

  wanted = wanted_jobs(state)
  set_unclaimed_jobs(edit state.jobs, edit tx, wanted)
  prove if validity.can_be_planned(old state) { validity.has_sound_jobs(state) }
  prove every group: List<Text> {
    if use_up_the_bins(old state, wanted, group) { validity.has_used_up_the_bins(state, group) }
  } by {
    prove every part_id: Text { state.is_claimed(part_id) == (old state).is_claimed(part_id) }
    prove every part_id: Text {
      validity.is_loose_for(state, part_id, group)
        == validity.is_loose_for(old state, part_id, group)
    }
  }
}

// Replans after a removal, so that the part goes to the need that it was taken off for, unless
// the rules give it to another.
//
// The fitting that's inserted is only a preference. `repair_jobs` tells the matching what each need
// is promised now, and the matching keeps every promise that it can. If it can't keep this one,
// `replan` withdraws the fitting before anyone has seen it.
pub fn replan_keeping(edit state: State, edit tx: Tx, promise: Promise) {
  bike = state.bike_needing(promise.need)
  state.jobs.insert(tx.new_id(), job_to_keep(promise, state.part(promise.part), bike))
  replan(edit state, edit tx)
}

// The unclaimed jobs that there should be.
fn wanted_jobs(state: State) -> List<Job> {
  claim every job in result { job.claimed_by is none }
  claim if validity.can_be_planned(state) {
    none_clash(result) and every job in result { may_release(state, job) }
  }

  claim any group: List<Text> { use_up_the_bins(state, result, group) }

  kept = kept_fittings(state)
  prove if validity.can_be_planned(state) {
    none_clash(kept) and every job in kept { may_release(state, job) }
  }

  whole_bike_jobs(state) + kept + repair_jobs(state)
}

// A job that's already there keeps its id.
fn set_unclaimed_jobs(edit jobs: Jobs, edit tx: Tx, wanted: [Job]) {
  proved require every job in wanted { job.claimed_by is none }
  claim has_same_claims(jobs, old jobs) and releases_once(jobs, wanted)
  claim every job in wanted { is_released(jobs, job) }

  var missing = Set.of(wanted)
  present = jobs.all().to_map()
  for id, job in present {
    invariant has_same_claims(jobs, old jobs)
    invariant every other: Job {
      if missing.has(other) { wanted.has(other) }
    }

    invariant every other: Text {
      if _rest.has(other) {
        jobs.row(other) == (old jobs).row(other)
      } else if jobs.row(other) is some(kept) and kept.claimed_by is none {
        wanted.has(kept) and not missing.has(kept) and every third: Text {
          _rest.has(third) or jobs.row(third) != kept or third == other
        }
      } else {
        true
      }
    }

    invariant every other in wanted {
      missing.has(other) or any kept: Text { not _rest.has(kept) and jobs.row(kept) == other }
    }

    if job.claimed_by is none and not missing.swap_remove(job) { jobs.remove(id) }
  }

  for done, job in wanted {
    invariant has_same_claims(jobs, old jobs) and releases_once(jobs, wanted)
    invariant every other in wanted { missing.has(other) != is_released(jobs, other) }
    invariant every at in 0..done { not missing.has(wanted[at]) }

    if missing.swap_remove(job) { jobs.insert(tx.new_id(), job) }
  }
}

fn whole_bike_jobs(state: State) -> List<Job> {
  claim every job in result {
    job.claimed_by is none and job.task.promise() is none and may_release(state, job)
  }

  var jobs = List<Job>()
  for (id, bike) in state.bikes_here() {
    job = if bike.stage == :awaiting_inspection {
      Job { bike: id, task: :inspection, skill: :inspection }
    } else if bike.wants_parts() and state.needs_of(id).is_empty() {
      Job { bike: id, task: :safety_check, skill: :safety_check }
    } else {
      continue
    }

    if state.jobs_on(id).all(((_, other)) => other.claimed_by is none) { jobs.push(job) }
  }

  jobs
}

// A part that arrived for an order goes straight to its need.
fn kept_fittings(state: State) -> List<Job> {
  claim every job in result { is_kept_fitting(state, job) }

  var jobs = List<Job>()
  orders = state.orders.all().to_map()
  for _, Order { need, part } in orders {
    invariant every job in jobs { is_kept_fitting(state, job) }

    kept = part else continue
    if state.is_in_claimed_job(need) { continue }
    skill = state.part(kept).spec.kind.skill
    promise = Promise { need, part: kept }
    jobs.push(Job { bike: state.bike_needing(need), task: :fitting(promise), skill })
  }

  jobs
}

fn repair_jobs(state: State) -> List<Job> {
  claim every job in result { job.claimed_by is none and is_shared_out(state, job) }
  claim if validity.can_be_planned(state) {
    none_clash(result) and every job in result { may_release(state, job) }
  }

  claim any group: List<Text> { use_up_the_bins(state, result, group) }

  supply = available_parts(state)
  offers = supply.map(((_, part)) => Offer { spec: part.spec, is_loose: part.place is :in_bin(_) })
  var offer_of = Map<Text, Int>()
  for at, (id, _) in supply { offer_of[id] = at }

  demand = open_needs(state, bikes_to_repair(state))
  needs = demand.map(((id, need)) => {
    promise = state.job_for(id)?.1.task.promise()
    promised = if promise is some(made) { copy offer_of.get(made.part) } else { none }
    Need { spec: need.spec, bike: need.needy_bike(), promised }
  })

  chosen = matching.assign(needs, offers)
  var jobs = List<Job>()
  for at, choice in chosen {
    invariant every job in jobs { job.claimed_by is none and is_shared_out(state, job) }
    invariant every job in jobs {
      any earlier in 0..at {
        chosen[earlier] is some(offer) and meets(job, demand[earlier].0, supply[offer])
      }
    }

    invariant every earlier in 0..at {
      if chosen[earlier] is some(offer) {
        any job in jobs { meets(job, demand[earlier].0, supply[offer]) }
      }
    }

    invariant if validity.can_be_planned(state) {
      none_clash(jobs) and every job in jobs { may_release(state, job) }
    }

    (part_id, part) = supply[choice else continue]
    job = job_to_keep(Promise { need: demand[at].0, part: part_id }, part, needs[at].bike)
    prove if validity.can_be_planned(state) { validity.is_sound(state, job) }
    prove if validity.can_be_planned(state) { may_release(state, job) }
    jobs.push(job)
  }

  // The matching's group of needs is the same group, by position and not by id.
  prove every in_group: List<Bool> {
    if matching.has_used_up_the_bins(in_group, needs, offers, chosen) {
      any group: List<Text> { use_up_the_bins(state, jobs, group) }
    }
  } by {
    group = range_list(0, demand.size).filter(at => in_group[at]).map(at => demand[at].0)
    prove every at, (id, _) in demand {
      if in_group[at] { group.has(id) }
    }

    prove every id in group {
      any at in 0..demand.size { in_group[at] and demand[at].0 == id }
    }

    prove every job in jobs {
      if job.task is :removal(promise) { group.has(promise.need) }
    }

    prove every offer, (id, _) in supply {
      if validity.is_loose_for(state, id, group) {
        any at, choice in chosen { choice == offer and in_group[at] }
      }
    }

    prove use_up_the_bins(state, jobs, group)
  }

  jobs
}

fn job_to_keep(promise: Promise, part: Part, needy_bike: Str) -> Job {
  skill = part.spec.kind.skill
  match part.place {
    :in_bin(_) => Job { bike: needy_bike, task: :fitting(promise), skill }
    :on_bike(donor) => Job { bike: donor, task: :removal(promise), skill }
  }
}

// These bikes' needs, in order, apart from those that have a claimed job or an order.
pub fn open_needs(state: State, bikes: [Text]) -> List<(Text, Part)> {
  claim if bikes.all_distinct(id => id) { state.has_parts(result) }
  claim every (id, need) in result {
    need.condition != :good
      and not state.is_claimed(id)
      and not state.is_ordered(id)
      and any bike in bikes { state.is_on(id, bike) }
  }

  var needs = List<(Text, Part)>()
  for done, bike in bikes {
    invariant if bikes.all_distinct(id => id) { state.has_parts(needs) }
    invariant every (id, need) in needs {
      need.condition != :good and any at in 0..done { state.is_on(id, bikes[at]) }
    }

    needs.append(state.needs_of(bike))
  }

  needs.retain(((id, _)) => not state.is_spoken_for(id))
  needs
}

// The good parts in the bins and on approved donors, apart from those that a claimed job or an
// order has.
pub fn available_parts(state: State) -> List<(Text, Part)> {
  claim state.has_parts(result)
  claim every (id, part) in result {
    not state.is_claimed(id) and not state.is_ordered(id) and may_take(state, part)
  }

  claim every id: Text {
    if state.is_loose(id) and not state.is_claimed(id) and not state.is_ordered(id) {
      lists(result, id)
    }
  }

  var supply = state.loose_parts()
  bikes = state.bikes_here()
  for done, (id, bike) in bikes {
    invariant state.has_parts(supply)
    invariant every (part_id, part) in supply {
      may_take(state, part)
        and (state.is_loose(part_id) or any at in 0..done { state.is_on(part_id, bikes[at].0) })
    }

    if bike.gives_parts() { supply.append(state.good_parts_of(id)) }
  }

  supply.retain(((id, _)) => not state.is_spoken_for(id))
  supply
}

// Those with the fewest needs come first, and then those that have waited longest.
pub fn bikes_to_repair(state: State) -> List<Text> {
  claim result.all_distinct(id => id)
  claim every id in result { state.bikes.row(id) is some(bike) and bike.wants_parts() }

  needy = state.bikes_here().filter(((_, bike)) => bike.wants_parts())
  needy.map(((id, _)) => (state.needs_of(id).size, id)).sorted().map(((_, id)) => id)
}
