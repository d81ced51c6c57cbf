// What each of `State.rules` means. Every function here says whether a change from `before` to
// `after`, made by `user`, keeps to one rule. Most look only at the rows that changed.
// Their claims only serve to prove that no route breaks one. src/enforcement.stet applies them, in
// the same groups and the same order.
import ./parts { Spec }
import ./standing
import ./state { Job, Part, Promise, Stage, State }
import ./validity

// ## People

// `is_from_settings` is true for any coordinator whom the server's settings add. Nobody else may
// have a role as they join.
pub fn roles_are_given(before: State, after: State, user: Str, is_from_settings: Bool) -> Bool {
  is_just_joining = after.people.all_changes(before.people, (id, was, now) => {
    id == user
      and was is none
      and now is some(person)
      and person.skills.is_empty()
      and (person.role == :outsider or is_from_settings)
  })

  is_just_joining or before.role_of(user) == :coordinator
}

pub fn coordinators_replace(before: State, after: State, user: Str) -> Bool {
  before.role_of(user) == :coordinator
    or after.people.all_changes(
      before.people,
      (_, was, now) => was?.replaced_by == now?.replaced_by,
    )
}

pub fn replacements_are_final(before: State, after: State) -> Bool {
  after.people.all_changes(before.people, (_, was, now) => {
    if was?.replaced_by is not none { return now == was }
    person = now else return true
    person.replaced_by is none or (person.role == :outsider and person.skills.is_empty())
  })
}

pub fn replacements_demote_nobody(before: State, after: State) -> Bool {
  after.people.all_changes(before.people, (_, _, now) => {
    next = now?.replaced_by else return true
    match before.role_of(next) {
      :coordinator => after.role_of(next) == :coordinator
      :volunteer => after.role_of(next) != :outsider
      :outsider => true
    }
  })
}

// ## Promises

pub fn parts_are_promised_once(before: State, after: State) -> Bool {
  claim if validity.is_valid(after) { result }

  after.jobs.all_changes(before.jobs, (_, _, now) => {
    promise = now?.task.promise() else return true
    after.jobs.count_by(it => it.part, promise.part) == 1
      and after.jobs.count_by(it => it.part, promise.need) == 1
  })
}

pub fn promised_parts_fit(before: State, after: State) -> Bool {
  claim if validity.is_valid(after) { result }

  all_affected_jobs(before, after, job => can_be_kept(after, job.task.promise()))
}

fn can_be_kept(state: State, promise: Promise?) -> Bool {
  made = promise else return true
  state.parts.get(made.part) is some(part)
    and state.parts.get(made.need) is some(need)
    and part.condition == :good
    and need.condition != :good
    and parts.fits(part.spec, need.spec)
}

// An order has no part until it arrives, so until then no job may name its need.
pub fn orders_are_honored(before: State, after: State) -> Bool {
  claim if validity.is_valid(after) { result }

  after.jobs.all_changes(
    before.jobs,
    (_, _, now) => now is not some(job) or honors_orders(after, job),
  )
    and after.orders.all_changes(before.orders, (_, _, now) => {
      order = now else return true
      jobs_honor_orders(after, order.need)
        and (order.part is not some(kept) or jobs_honor_orders(after, kept))
    })
}

fn jobs_honor_orders(state: State, part_id: Str) -> Bool {
  state.jobs_naming(part_id).all(((_, job)) => honors_orders(state, job))
}

fn honors_orders(state: State, job: Job) -> Bool {
  Promise { need, part } = job.task.promise() else return true
  orders = state.orders_naming(need) + state.orders_naming(part)
  orders.all(((_, order)) => order.need == need and order.part == some(part))
}

// A bike with no shortage doesn't wait for a removal while a stuck one is promised a loose part
// that would do. One promise can change whether a bike is stuck, so this looks at all the unclaimed
// ones. A part that's kept for an order doesn't count.
pub fn stuck_bikes_delay_nobody(before: State, after: State) -> Bool {
  is_just_claiming = after.jobs.all_changes(before.jobs, (_, _, now) => now?.claimed_by is not none)
    and after.parts.all_changes(before.parts, (_, _, _) => false)
    and after.orders.all_changes(before.orders, (_, _, _) => false)
  if is_just_claiming { return true }

  var is_stuck = Map<Text, Bool>(), tied_up = Set<Spec>(), removals = List<Promise>()
  for job in after.jobs.all().values() {
    if job.claimed_by is not none { continue }
    if job.task is :removal(promise) { removals.push(promise) }
    if job.task is :fitting(promise)
        and after.order_for(promise.part) is none
        and is_stuck.get_or_insert_by(job.bike, () => standing.is_stuck(after, job.bike))
        and after.parts.get(promise.part) is some(part) {
      tied_up.add(part.spec)
    }
  }

  tied_up_of_kind = tied_up.keys().group_by(spec => spec.kind)
  for promise in removals {
    need = after.parts.get(promise.need) else continue
    alike = tied_up_of_kind.get(need.spec.kind) else continue
    bike = need.needy_bike()
    if is_stuck.get_or_insert_by(bike, () => standing.is_stuck(after, bike)) { continue }
    if alike.any(part => parts.fits(part, need.spec)) { return false }
  }

  true
}

// ## Jobs

pub fn claims_are_fair(before: State, after: State, user: Str) -> Bool {
  after.jobs.all_changes(before.jobs, (_, was, now) => {
    job = now else return true
    claimant = job.claimed_by else return true
    was == now
      or (claimant == user and was?.claimed_by is none and after.has_skill(claimant, job.skill))
  })
}

pub fn claimants_keep_their_skills(before: State, after: State) -> Bool {
  after.people.all_changes(before.people, (id, _, _) => {
    after.jobs_claimed_by(id)
      .all(((_, job)) => after.has_skill(id, job.skill) or not before.has_skill(id, job.skill))
  })
}

pub fn jobs_name_their_skills(before: State, after: State) -> Bool {
  claim if validity.is_valid(after) { result }

  all_affected_jobs(before, after, job => match job.task {
    :inspection => job.skill == :inspection
    :safety_check => job.skill == :safety_check
    :removal(promise) | :fitting(promise) =>
      after.parts.get(promise.part) is some(part) and job.skill == part.spec.kind.skill
  })
}

// ## Stripping

// The one decision that anyone else can change is an approval, by finding the bike whole.
pub fn coordinators_decide(before: State, after: State, user: Str) -> Bool {
  before.role_of(user) == :coordinator or after.bikes.all_changes(before.bikes, (id, was, now) => {
    (earlier, later) = (was?.decision else :undecided, now?.decision else :undecided)
    earlier == later
      or (earlier == :donor
        and later == :undecided
        and after.is_whole(id)
        and before.jobs_on(id)
          .any(((_, job)) => job.task is :inspection and job.claimed_by == some(user)))
  })
}

pub fn approvals_lapse(before: State, after: State) -> Bool {
  after.bikes.all_changes(before.bikes, (id, was, now) => {
    now?.decision != :donor or was?.stage != :awaiting_inspection or not after.is_whole(id)
  })
}

pub fn jobs_strip_only_donors(before: State, after: State) -> Bool {
  claim if validity.is_valid(after) { result }

  all_affected_jobs(before, after, job => takes_only_what_it_may(after, job))
}

fn takes_only_what_it_may(state: State, job: Job) -> Bool {
  match job.task {
    :removal(promise) => state.parts.get(promise.part)?.place == some(:on_bike(job.bike))
      and state.bikes.get(job.bike)?.decision == :donor
    :fitting(promise) => state.parts.get(promise.part)?.place is some(:in_bin(_))
    :inspection | :safety_check => true
  }
}

// A part's row goes only when a new inspection replaces it, or when its bike leaves. A checker
// who fails a bike for a missing part hasn't taken it off.
pub fn parts_come_only_off_donors(before: State, after: State, user: Str) -> Bool {
  after.parts.all_changes(before.parts, (_, was, now) => {
    part = was else return true
    :on_bike(bike_id) = part.place else return true
    changed = now
      else return before.bikes.get(bike_id)?.stage == :awaiting_inspection
        or (before.role_of(user) == :coordinator and after.bikes.get(bike_id)?.is_here() == false)

    changed.place == part.place
      and (changed.condition != :missing
        or part.condition == :missing
        or before.bikes.get(bike_id)?.decision == :donor
        or (has_claimed_check(before, user, bike_id) and has_just_failed(before, after, bike_id)))
  })
}

pub fn bins_come_first(before: State, after: State) -> Bool {
  after.jobs.all_changes(before.jobs, (_, _, now) => {
    job = now else return true
    :removal(promise) = job.task else return true
    job.claimed_by is none or not bins_would_do(after, promise.need)
  })
}

// Whether a loose part fits the need, and is spare or could be freed by swapping unclaimed
// promises. One that's kept for an order can't be. This doesn't use planning's search, so that it
// would notice a mistake there.
fn bins_would_do(state: State, need_id: Str) -> Bool {
  claim if validity.has_sound_jobs(state) and validity.is_beyond_the_bins(state, need_id) {
    not result
  }

  first = state.parts.get(need_id) else return false
  loose = state.parts.all_with_key(it => it.loose_kind, first.spec.kind.name).to_list()
  var is_tried = List.filled(loose.size, false), waiting: List<Text> = [need_id]
  while waiting.pop() is some(next) {
    invariant stays_in_group(state, need_id, waiting)

    need = state.parts.get(next) else continue
    for at, (id, part) in loose {
      invariant stays_in_group(state, need_id, waiting) and stays_in_group(state, need_id, [next])

      if is_tried[at] or not parts.fits(part.spec, need.spec) { continue }
      is_tried[at] = true
      if state.order_for(id) is not none { continue }
      prove every group: List<Text> {
        if group.has(next) and not state.is_claimed(id) { validity.is_loose_for(state, id, group) }
      }

      (_, job) = state.job_for(id) else return true
      if job.claimed_by is none and job.task is :fitting(promise) { waiting.push(promise.need) }
    }
  }

  false
}

spec fn stays_in_group(state: State, first: Str, needs: [Text]) -> Bool {
  every group: List<Text> {
    if validity.has_sound_jobs(state)
        and validity.has_used_up_the_bins(state, group)
        and group.has(first) {
      every need in needs { group.has(need) }
    }
  }
}

// A removal that's already under way may go on.
pub fn sound_bikes_are_spared(before: State, after: State) -> Bool {
  after.jobs.all_changes(before.jobs, (_, was, now) => {
    job = now else return true
    :removal(promise) = job.task else return true
    job.claimed_by is none
      or was == now
      or after.bikes.get(job.bike)?.stage == :beyond_repair
      or after.parts.get(promise.need)?.place is not some(:on_bike(needy))
      or not standing.is_stuck(after, needy)
  })
}

// ## Safety

pub fn repairers_are_remembered(before: State, after: State) -> Bool {
  after.bikes.all_changes(before.bikes, (_, was, now) => {
    bike = was else return true
    bike.repairers.all(person_id => now?.repairers.has(person_id) == true)
  })
    and after.jobs.all_changes(before.jobs, (_, _, now) => {
      job = now else return true
      claimant = job.claimed_by else return true
      job.task.promise() is none or after.bikes.get(job.bike)?.repairers.has(claimant) == true
    })
}

// The repairer is recorded on the job's bike, so that has to be the one that gets the part.
pub fn fittings_name_their_bikes(before: State, after: State) -> Bool {
  claim if validity.is_valid(after) { result }

  all_affected_jobs(before, after, job => {
    job.task is not :fitting(promise)
      or after.parts.get(promise.need)?.place == some(:on_bike(job.bike))
  })
}

pub fn checks_go_to_others(before: State, after: State) -> Bool {
  after.jobs.all_changes(before.jobs, (_, _, now) => {
    job = now else return true
    claimant = job.claimed_by else return true
    job.task is not :safety_check or not after.has_repaired(claimant, job.bike)
  })
}

pub fn checks_are_independent(before: State, after: State, user: Str) -> Bool {
  after.bikes.all_changes(before.bikes, (id, was, now) => {
    now?.stage != :ready or was?.stage == :ready or not after.has_repaired(user, id)
  })
}

// No account loses an earlier one, and one that's replaced passes them all on, along with itself.
pub fn accounts_are_remembered(before: State, after: State) -> Bool {
  after.people.all_changes(before.people, (id, was, now) => {
    person = now else return was is none
    (was is not some(earlier) or has_accounts(after, id, earlier.earlier_accounts))
      and (person.replaced_by is not some(next)
        or (after.people.get(next)?.replaced_by is none
          and after.has_account(next, id)
          and has_accounts(after, next, person.earlier_accounts)))
  })
}

fn has_accounts(state: State, person_id: Str, ids: [Text]) -> Bool {
  ids.all(id => state.has_account(person_id, id))
}

// A check that looked independent may turn out not to be, once two accounts are one person's.
pub fn own_checks_are_undone(before: State, after: State) -> Bool {
  after.people.all_changes(before.people, (id, was, now) => {
    person = now else return true
    if person.earlier_accounts.is_empty() or was?.earlier_accounts == person.earlier_accounts {
      return true
    }

    after.jobs_claimed_by(id)
        .all(((_, job)) => job.task is not :safety_check or not after.has_repaired(id, job.bike))
      and after.bikes_here().all(((bike_id, _)) => not after.has_passed_own_repair(id, bike_id))
  })
}

pub fn ready_bikes_were_checked(before: State, after: State, user: Str) -> Bool {
  claim result or any id: Text {
    after.bikes.row(id) is some(bike)
      and bike.stage == :ready
      and before.bikes.row(id)?.stage != :ready
      and not (validity.needs_nothing(after, id)
        and bike.passed_by == some(user)
        and any job_id: Text {
          before.jobs.row(job_id) is some(job)
            and job.bike == id
            and job.task is :safety_check
            and job.claimed_by == some(user)
        })
  }

  after.bikes.all_changes(before.bikes, (id, was, now) => {
    if now?.stage != :ready or was?.stage == :ready { return true }
    after.needs_of(id).is_empty()
      and now?.passed_by == some(user)
      and has_claimed_check(before, user, id)
  })
}

// A bike that rides out takes its parts with it, so their rows may go then.
pub fn checked_bikes_stay_as_they_were(before: State, after: State) -> Bool {
  after.parts.all_changes(before.parts, (_, was, now) => {
    stage_under(after, was) != :ready and stage_under(after, now) is not some(:ready | :ridden_out)
  })
    and after.bikes.all_changes(before.bikes, (_, was, now) => {
      checked = was else return true
      bike = now else return true
      checked.stage is not (:ready | :ridden_out)
        or bike.stage is not (:ready | :ridden_out)
        or (bike.repairers == checked.repairers and bike.passed_by == checked.passed_by)
    })
}

// The stage of the bike that a part is on.
fn stage_under(state: State, part: Part?) -> Stage? {
  :on_bike(bike_id) = (try part).place else return none
  state.bikes.get(bike_id)?.stage
}

pub fn only_ready_bikes_ride_out(before: State, after: State) -> Bool {
  after.bikes.all_changes(before.bikes, (_, was, now) => {
    now?.stage != :ridden_out or was?.stage is some(:ready | :ridden_out)
  })
}

// When a claim on a bike's check ends, the bike is still whole, or has passed, or has a new
// failure.
pub fn failures_are_recorded(before: State, after: State) -> Bool {
  after.jobs.all_changes(before.jobs, (_, was, _) => {
    job = was else return true
    job.task is not :safety_check
      or job.claimed_by is none
      or not before.is_whole(job.bike)
      or after.is_whole(job.bike)
      or after.bikes.get(job.bike)?.stage == :ready
      or has_just_failed(before, after, job.bike)
  })
}

pub fn failures_are_kept(before: State, after: State) -> Bool {
  after.failed_checks.all_old_rows(before.failed_checks, _ => false)
}

// ## What several groups share

// A job can be spoiled by a change to its own row, to its bike, or to either of its parts.
inline fn all_affected_jobs(before: State, after: State, rule: fn(Job) -> Bool) -> Bool {
  after.jobs.all_changes(before.jobs, (_, _, now) => now is not some(job) or rule(job))
    and after.bikes.all_changes(before.bikes, (id, _, _) => {
      after.jobs_on(id).all(((_, job)) => rule(job))
    })
    and after.parts.all_changes(before.parts, (id, _, _) => {
      after.jobs_naming(id).all(((_, job)) => rule(job))
    })
}

fn has_claimed_check(state: State, person_id: Str, bike_id: Str) -> Bool {
  state.jobs_on(bike_id)
    .any(((_, job)) => job.task is :safety_check and job.claimed_by == some(person_id))
}

fn has_just_failed(before: State, after: State, bike_id: Str) -> Bool {
  after.failed_checks.count_under(bike_id) > before.failed_checks.count_under(bike_id)
}
