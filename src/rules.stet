// The rules that every change has to follow, whichever route makes it. A change that breaks one
// saves nothing. Routes refuse such requests first, so these are for the day that one has a bug.
import server/saved_state { Tx }
import ./parts
import ./state { Job, Promise, State }

pub fn check(before: State, after: State, edit tx: Tx) {
  // A new table won't compile until it's listed here.
  State { people: _, bikes: _, parts: _, jobs: _ } = after
  check_people(before, after, edit tx)
  check_holders(before, after, edit tx)
  check_promises(before, after, edit tx)
  check_stripping(before, after, edit tx)
  check_safety(before, after, edit tx)
}

fn check_people(before: State, after: State, edit tx: Tx) {
  // Only the account that the server's settings name has a `tx.role` above 0.
  is_just_joining = after.people.all_changes(before.people, (id, was, now) => {
    id == tx.user_id
      and was is none
      and now is some(person)
      and person.skills.is_empty()
      and (person.role == :outsider or tx.role > 0)
  })

  tx.guard_rule(
    "only a coordinator gives out roles and skills",
    is_just_joining or before.role_of(tx.user_id) == :coordinator,
  )
}

fn check_holders(before: State, after: State, edit tx: Tx) {
  is_claimed_fairly = after.jobs.all_changes(before.jobs, (_, was, now) => {
    job = now else return true
    holder = job.holder else return true
    was == now
      or (holder == tx.user_id and was?.holder is none and after.has_skill(holder, job.skill))
  })

  tx.guard_rule(
    "a job is claimed only while it's free, by someone with its skill",
    is_claimed_fairly,
  )
}

fn check_promises(before: State, after: State, edit tx: Tx) {
  is_promised_once = after.jobs.all_changes(before.jobs, (_, _, now) => {
    promise = now?.task.promise() else return true
    after.jobs.count_by(it => it.part, promise.part) == 1
      and after.jobs.count_by(it => it.part, promise.need) == 1
  })

  tx.guard_rule("a part is promised to one bike, and a need gets one part", is_promised_once)

  // A promise can be spoiled by a change to its job, or to either of its parts.
  all_fit = after.jobs.all_changes(
    before.jobs,
    (_, _, now) => can_be_kept(after, now?.task.promise()),
  )
    and after.parts.all_changes(before.parts, (id, _, _) => {
      can_be_kept(after, after.job_for(id)?.1.task.promise())
    })

  tx.guard_rule("a promised part is good, and fits", all_fit)
}

fn can_be_kept(state: State, promise: Promise?) -> Bool {
  made = promise else return true
  state.parts.get(made.part) is some(part)
    and state.parts.get(made.need) is some(need)
    and part.condition == :good
    and need.condition != :good
    and parts.fits(part.spec, need.spec)
}

fn check_stripping(before: State, after: State, edit tx: Tx) {
  is_coordinator = before.role_of(tx.user_id) == :coordinator
  is_approved = after.bikes.all_changes(before.bikes, (_, was, now) => {
    is_coordinator or (was?.decision else :undecided) == (now?.decision else :undecided)
  })

  tx.guard_rule("only a coordinator decides that a bike is a donor", is_approved)

  is_sent_to_donor = after.jobs.all_changes(before.jobs, (_, _, now) => {
    job = now else return true
    takes_only_what_it_may(after, job)
  })
    and after.bikes.all_changes(before.bikes, (id, _, _) => {
      after.jobs_on(id).all(((_, job)) => takes_only_what_it_may(after, job))
    })

  tx.guard_rule("no job takes a part off a bike that isn't a donor", is_sent_to_donor)

  is_taken_from_donor = after.parts.all_changes(before.parts, (_, was, now) => {
    part = was else return true
    :on_bike(bike_id) = part.place else return true
    changed = now
      else return before.bikes.get(bike_id)?.stage == :awaiting_inspection
        or (is_coordinator and after.bikes.get(bike_id)?.is_here() == false)

    changed.place == part.place
      and (changed.condition != :missing
        or part.condition == :missing
        or before.bikes.get(bike_id)?.decision == :donor)
  })

  tx.guard_rule("a part comes off a bike only if it's a donor", is_taken_from_donor)

  uses_bins_first = after.jobs.all_changes(before.jobs, (_, _, now) => {
    job = now else return true
    :removal(promise) = job.task else return true
    job.holder is none or not has_spare_for(after, promise.need)
  })

  tx.guard_rule("no removal starts while a spare loose part would do", uses_bins_first)
}

fn takes_only_what_it_may(state: State, job: Job) -> Bool {
  match job.task {
    :removal(promise) => state.parts.get(promise.part)?.place == some(:on_bike(job.bike))
      and state.bikes.get(job.bike)?.decision == :donor
    :fitting(promise) => state.parts.get(promise.part)?.place is some(:in_bin(_))
    :inspection | :safety_check => true
  }
}

fn has_spare_for(state: State, need_id: Str) -> Bool {
  need = state.parts.get(need_id) else return false
  loose = state.parts.all_with_key(it => it.loose_kind, need.spec.kind.name).to_list()
  loose.any(((id, part)) => parts.fits(part.spec, need.spec) and state.job_for(id) is none)
}

fn check_safety(before: State, after: State, edit tx: Tx) {
  is_remembered = after.bikes.all_changes(before.bikes, (id, was, _) => {
    bike = was else return true
    bike.repairers.all(person_id => after.has_repaired(person_id, id))
  })
    and after.jobs.all_changes(before.jobs, (_, _, now) => {
      job = now else return true
      holder = job.holder else return true
      job.task.promise() is none or after.has_repaired(holder, job.bike)
    })

  tx.guard_rule("whoever works on a bike is remembered as its repairer", is_remembered)

  is_independent = after.bikes.all_changes(before.bikes, (id, was, now) => {
    now?.stage != :ready or was?.stage == :ready or not after.has_repaired(tx.user_id, id)
  })

  tx.guard_rule("nobody passes a bike that they repaired", is_independent)

  is_checked = after.bikes.all_changes(before.bikes, (id, was, now) => {
    if now?.stage != :ready or was?.stage == :ready { return true }
    after.needs_of(id).is_empty()
      and before.jobs_on(id)
        .any(((_, job)) => job.task is :safety_check and job.holder == some(tx.user_id))
  })

  tx.guard_rule("a bike is ready only when it needs nothing and its checker says so", is_checked)

  was_ready = after.bikes.all_changes(before.bikes, (_, was, now) => {
    now?.stage != :ridden_out or was?.stage is some(:ready | :ridden_out)
  })

  tx.guard_rule("only a ready bike rides out", was_ready)
}
