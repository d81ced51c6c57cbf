// What's true of the whole workshop between one change and the next. None of this runs. It's proved
// of a new server and of every change, and the proofs of `State.rules` rest on it.
import ./parts { Skill }
import ./state { Job, Order, Promise, State }

pub spec fn is_valid(state: State) -> Bool {
  has_sound_jobs(state) and any group: List<Text> { has_used_up_the_bins(state, group) }
}

pub proof fn a_new_workshop_is_valid() { claim is_valid(State {}) }

pub spec fn has_sound_jobs(state: State) -> Bool {
  can_be_planned(state) and every id: Text {
    if state.jobs.row(id) is some(job) { is_sound(state, job) and is_alone(state, id, job) }
  }
}

// What a change has to leave true before it replans, which puts the unclaimed jobs right.
pub spec fn can_be_planned(state: State) -> Bool {
  every id: Text {
    if state.parts.row(id) is some(part) and part.place is :in_bin(_) { part.condition == :good }
  }
    and every id: Text {
      if state.jobs.row(id) is some(job) and job.claimed_by is not none {
        is_sound(state, job) and clashes_with_no_claim(state, id, job)
      }
    }
    and every id: Text {
      if state.orders.row(id) is some(order) {
        is_sound_order(state, order) and is_only_order(state, id, order)
      }
    }
}

// It's for a need of a bike in repair, and any part that's kept for it is in a bin, and fits.
pub spec fn is_sound_order(state: State, order: Order) -> Bool {
  state.parts.row(order.need) is some(need)
    and need.condition != :good
    and need.place is :on_bike(bike_id)
    and state.bikes.row(bike_id) is some(bike)
    and bike.wants_parts()
    and if order.part is some(kept) {
      state.is_loose(kept)
        and state.parts.row(kept) is some(part)
        and parts.fits(part.spec, need.spec)
    }
}

pub spec fn is_only_order(state: State, id: Str, order: Order) -> Bool {
  every other_id: Text {
    if state.orders.row(other_id) is some(other)
        and (other.need == order.need or (order.part is not none and other.part == order.part)) {
      other_id == id
    }
  }
}

// The job takes the right skill, and is what its bike is waiting for.
pub spec fn is_sound(state: State, job: Job) -> Bool {
  state.bikes.row(job.bike) is some(bike) and match job.task {
    :inspection => job.skill == :inspection and bike.stage == :awaiting_inspection
    :safety_check =>
      job.skill == :safety_check and bike.wants_parts() and needs_nothing(state, job.bike)
    :removal(promise) => can_be_kept(state, promise, job.skill)
      and state.is_on(promise.part, job.bike)
      and bike.gives_parts()
    :fitting(promise) => can_be_kept(state, promise, job.skill)
      and state.is_loose(promise.part)
      and state.is_on(promise.need, job.bike)
  }
}

pub spec fn can_be_kept(state: State, promise: Promise, skill: Skill) -> Bool {
  state.parts.row(promise.part) is some(part)
    and part.condition == :good
    and skill == part.spec.kind.skill
    and state.parts.row(promise.need) is some(need)
    and need.condition != :good
    and parts.fits(part.spec, need.spec)
    and need.place is :on_bike(bike_id)
    and state.bikes.row(bike_id) is some(bike)
    and bike.wants_parts()
    and honors_orders(state, promise)
}

// An order that names either side of the promise names both.
pub spec fn honors_orders(state: State, promise: Promise) -> Bool {
  every id: Text {
    if state.orders.row(id) is some(order)
        and (order.names(promise.need) or order.names(promise.part)) {
      order.need == promise.need and order.part == some(promise.part)
    }
  }
}

pub spec fn needs_nothing(state: State, bike_id: Str) -> Bool {
  every id: Text {
    if state.parts.row(id) is some(part) and state.is_on(id, bike_id) { part.condition == :good }
  }
}

// Two jobs clash if they're the same work, or promise the same part, or meet the same need.
pub spec fn clash(a: Job, b: Job) -> Bool {
  (a.bike == b.bike and a.task == b.task)
    or (a.task.promise() is some(one)
      and b.task.promise() is some(other)
      and (one.part == other.part or one.need == other.need))
}

pub spec fn is_alone(state: State, id: Str, job: Job) -> Bool {
  every other_id: Text {
    if state.jobs.row(other_id) is some(other) and clash(job, other) { other_id == id }
  }
}

pub spec fn clashes_with_no_claim(state: State, id: Str, job: Job) -> Bool {
  every other_id: Text {
    if state.jobs.row(other_id) is some(other)
        and other.claimed_by is not none
        and clash(job, other) {
      other_id == id
    }
  }
}

// This group of needs has every one whose removal is waiting to be claimed, and each loose part
// that fits any of them is already the group's, or is in a claimed job or an order. So no swap
// of promises could get the group another loose part, and save a removal.
pub spec fn has_used_up_the_bins(state: State, group: [Text]) -> Bool {
  every id: Text {
    if state.jobs.row(id) is some(job)
        and job.claimed_by is none
        and job.task is :removal(promise) {
      group.has(promise.need)
    }
  }
    and every part_id: Text {
      if is_loose_for(state, part_id, group) {
        any id: Text {
          state.jobs.row(id) is some(job) and promises(job, part_id, group)
        }
      }
    }
}

// The part is in a bin and in no claimed job or order, and fits one of these needs.
pub spec fn is_loose_for(state: State, part_id: Str, group: [Text]) -> Bool {
  state.is_loose(part_id)
    and not state.is_claimed(part_id)
    and not state.is_ordered(part_id)
    and any need_id in group {
      state.parts.row(part_id) is some(part)
        and state.parts.row(need_id) is some(need)
        and parts.fits(part.spec, need.spec)
    }
}

pub spec fn promises(job: Job, part_id: Str, group: [Text]) -> Bool {
  job.task.promise() is some(promise) and promise.part == part_id and group.has(promise.need)
}

// No swap of promises would get this need a loose part without costing another removal.
pub spec fn is_beyond_the_bins(state: State, need_id: Str) -> Bool {
  any group: List<Text> { has_used_up_the_bins(state, group) and group.has(need_id) }
}
