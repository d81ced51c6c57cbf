// What the claims about planning mean, and the lemmas that prove them.
part of planning

// ## Terms of the claims

spec fn has_same_claims(jobs: Jobs, before: Jobs) -> Bool {
  every id: Text {
    if jobs.row(id)?.claimed_by is not none or before.row(id)?.claimed_by is not none {
      jobs.row(id) == before.row(id)
    }
  }
}

spec fn is_released(jobs: Jobs, job: Job) -> Bool {
  any id: Text { jobs.row(id) == job }
}

// Each unclaimed job is one of these, and has only one row.
spec fn releases_once(jobs: Jobs, wanted: [Job]) -> Bool {
  every id: Text {
    if jobs.row(id) is some(job) and job.claimed_by is none {
      wanted.has(job) and every other: Text { jobs.row(other) != job or other == id }
    }
  }
}

// The job is sound, and nobody has claimed it or one that it would clash with.
spec fn may_release(state: State, job: Job) -> Bool {
  validity.is_sound(state, job) and every id: Text {
    if state.jobs.row(id) is some(claimed) and claimed.claimed_by is not none {
      not validity.clash(job, claimed)
    }
  }
}

spec fn none_clash(jobs: [Job]) -> Bool {
  every a in jobs {
    every b in jobs { a == b or not validity.clash(a, b) }
  }
}

// What `validity.has_used_up_the_bins` says of the unclaimed jobs, before they're released.
spec fn use_up_the_bins(state: State, jobs: [Job], group: [Text]) -> Bool {
  every job in jobs {
    if job.task is :removal(promise) { group.has(promise.need) }
  }
    and every part_id: Text {
      if validity.is_loose_for(state, part_id, group) {
        any job in jobs { validity.promises(job, part_id, group) }
      }
    }
}

spec fn is_kept_fitting(state: State, job: Job) -> Bool {
  job.claimed_by is none
    and job.task is :fitting(promise)
    and not state.is_claimed(promise.need)
    and state.is_on(promise.need, job.bike)
    and state.parts.row(promise.part)?.spec.kind.skill == job.skill
    and any id: Text {
      state.orders.row(id) is some(order)
        and order.need == promise.need
        and order.part == some(promise.part)
    }
}

spec fn is_shared_out(state: State, job: Job) -> Bool {
  job.task.promise() is some(promise)
    and not state.is_ordered(promise.need)
    and not state.is_ordered(promise.part)
}

spec fn meets(job: Job, need_id: Str, source: (Text, Part)) -> Bool {
  job.task.promise() is some(promise)
    and promise.need == need_id
    and promise.part == source.0
    and (job.task is :fitting(_)) == (source.1.place is :in_bin(_))
}

spec fn may_take(state: State, part: Part) -> Bool {
  :on_bike(id) = part.place else return true
  part.condition == :good and state.bikes.row(id) is some(donor) and donor.gives_parts()
}
