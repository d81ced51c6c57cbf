// What the claims about planning mean, and the lemmas that prove them.
part of planning

// ## Terms of the claims

spec fn has_same_claims(jobs: Jobs, before: Jobs) -> Bool {
  every id: Text {
    if jobs.row(id)?.claimed_by is not none or before.row(id)?.claimed_by is not none {
      jobs.row(id) == before.row(id)
    }
  }
}

spec fn is_released(jobs: Jobs, job: Job) -> Bool {
  any id: Text { jobs.row(id) == job }
}

// Each unclaimed job is one of these, and has only one row.
spec fn releases_once(jobs: Jobs, wanted: [Job]) -> Bool {
  every id: Text {
    if jobs.row(id) is some(job) and job.claimed_by is none {
      wanted.has(job) and every other: Text { jobs.row(other) != job or other == id }
    }
  }
}

// The job is sound, and nobody has claimed it or one that it would clash with.
spec fn may_release(state: State, job: Job) -> Bool {
  validity.is_sound(state, job) and every id: Text {
    if state.jobs.row(id) is some(claimed) and claimed.claimed_by is not none {
      not validity.clash(job, claimed)
    }
  }
}

spec fn none_clash(jobs: [Job]) -> Bool {
  every a in jobs {
    every b in jobs { a == b or not validity.clash(a, b) }
  }
}

// What `validity.has_used_up_the_bins` says of the unclaimed jobs, before they're released.
spec fn use_up_the_bins(state: State, jobs: [Job], group: [Text]) -> Bool {
  every job in jobs {
    if job.task is :removal(promise) { group.has(promise.need) }
  }
    and every part_id: Text {
      if validity.is_loose_for(state, part_id, group) {
        any job in jobs { validity.promises(job, part_id, group) }
      }
    }
}

spec fn is_kept_fitting(state: State, job: Job) -> Bool {
  job.claimed_by is none
    and job.task is :fitting(promise)
    and not state.is_claimed(promise.need)
    and state.is_on(promise.need, job.bike)
    and state.parts.row(promise.part)?.spec.kind.skill == job.skill
    and any id: Text {
      state.orders.row(id) is some(order)
        and order.need == promise.need
        and order.part == some(promise.part)
    }
}

spec fn is_shared_out(state: State, job: Job) -> Bool {
  job.task.promise() is some(promise)
    and not state.is_ordered(promise.need)
    and not state.is_ordered(promise.part)
}

// The needs and the offers are these rows, in the same order.
spec fn stand_for(
  needs: [Need],
  offers: [Offer],
  demand: [(Text, Part)],
  supply: [(Text, Part)],
) -> Bool {
  needs.size == demand.size
    and offers.size == supply.size
    and every at, (_, need) in demand { needs[at].spec == need.spec }
    and every at, (_, part) in supply {
      offers[at].spec == part.spec and offers[at].is_loose == (part.place is :in_bin(_))
    }
}

// There's a job for each choice, and no other.
spec fn carry_out(
  jobs: [Job],
  chosen: [Int?],
  demand: [(Text, Part)],
  supply: [(Text, Part)],
) -> Bool {
  every job in jobs {
    any at, choice in chosen {
      choice is some(offer) and meets(job, demand, at, supply, offer)
    }
  }
    and every at, choice in chosen {
      if choice is some(offer) {
        any job in jobs { meets(job, demand, at, supply, offer) }
      }
    }
}

// This is the unclaimed job that would get this offer to this need.
spec fn meets(
  job: Job,
  demand: [(Text, Part)],
  need: Int,
  supply: [(Text, Part)],
  offer: Int,
) -> Bool {
  0 <= need < demand.size
    and 0 <= offer < supply.size
    and job.claimed_by is none
    and job.skill == supply[offer].1.spec.kind.skill
    and job.task.promise() is some(promise)
    and promise.need == demand[need].0
    and promise.part == supply[offer].0
    and if supply[offer].1.place is :on_bike(donor) {
      job.task is :removal(_) and job.bike == donor
    } else {
      job.task is :fitting(_) and demand[need].1.place is :on_bike(needy) and job.bike == needy
    }
}

spec fn may_take(state: State, part: Part) -> Bool {
  :on_bike(id) = part.place else return true
  part.condition == :good and state.bikes.row(id) is some(donor) and donor.gives_parts()
}

// ## Lemmas

// What the matching claims of positions in lists is true of the jobs that carry it out.
proof fn makes_sound_jobs(
  state: State,
  demand: [(Text, Part)],
  supply: [(Text, Part)],
  needs: [Need],
  offers: [Offer],
  chosen: [Int?],
  jobs: [Job],
) {
  require demand == open_needs(state, bikes_to_repair(state)), supply == available_parts(state)
  require stand_for(needs, offers, demand, supply), matching.is_sound(chosen, needs, offers)
  require carry_out(jobs, chosen, demand, supply)
  claim if validity.can_be_planned(state) {
    none_clash(jobs) and every job in jobs { may_release(state, job) }
  }

  claim any group: List<Text> { use_up_the_bins(state, jobs, group) }

  prove if validity.can_be_planned(state) {
    every job in jobs { validity.is_sound(state, job) }
  }

  // The matching's group of needs is the same group, by position and not by id.
  prove every in_group: List<Bool> {
    if matching.has_used_up_the_bins(in_group, needs, offers, chosen) {
      any group: List<Text> { use_up_the_bins(state, jobs, group) }
    }
  } by {
    group = range_list(0, demand.size).filter(at => in_group[at]).map(at => demand[at].0)
    prove every at, (id, _) in demand {
      if in_group[at] { group.has(id) }
    }

    prove every id in group {
      any at in 0..demand.size { in_group[at] and demand[at].0 == id }
    }

    prove every job in jobs {
      if job.task is :removal(promise) { group.has(promise.need) }
    }

    prove every offer, (id, _) in supply {
      if validity.is_loose_for(state, id, group) {
        any at, choice in chosen { choice == offer and in_group[at] }
      }
    }

    prove use_up_the_bins(state, jobs, group)
  }
}

// Releasing the wanted jobs changes no claimed one, so the same loose parts are free.
proof fn still_use_up_the_bins(before: State, after: State, wanted: [Job]) {
  require identical(after, State { ..before, jobs: after.jobs })
  require has_same_claims(after.jobs, before.jobs), releases_once(after.jobs, wanted)
  require every job in wanted { is_released(after.jobs, job) }
  claim every group: List<Text> {
    if use_up_the_bins(before, wanted, group) { validity.has_used_up_the_bins(after, group) }
  }
}
