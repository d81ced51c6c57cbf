// The rules that every change has to follow, whichever route makes it. A change that breaks one
// saves nothing. Routes refuse such requests first, so these are for the day that one has a bug.
import server/saved_state { Tx }
import ./parts
import ./state { Promise, State }

pub fn check(before: State, after: State, edit tx: Tx) {
  // A new table won't compile until it's listed here.
  State { people: _, bikes: _, parts: _, jobs: _ } = after
  check_people(before, after, edit tx)
  check_holders(before, after, edit tx)
  check_promises(before, after, edit tx)
}

fn check_people(before: State, after: State, edit tx: Tx) {
  // Only the account that the server's settings name has a `tx.role` above 0.
  is_just_joining = after.people.all_changes(before.people, (id, was, now) => {
    id == tx.user_id
      and was is none
      and now is some(person)
      and person.skills.is_empty()
      and (person.role == :outsider or tx.role > 0)
  })

  tx.guard_rule(
    "only a coordinator gives out roles and skills",
    is_just_joining or before.role_of(tx.user_id) == :coordinator,
  )
}

fn check_holders(before: State, after: State, edit tx: Tx) {
  is_claimed_fairly = after.jobs.all_changes(before.jobs, (_, was, now) => {
    job = now else return true
    holder = job.holder else return true
    was == now
      or (holder == tx.user_id and was?.holder is none and after.has_skill(holder, job.skill))
  })

  tx.guard_rule(
    "a job is claimed only while it's free, by someone with its skill",
    is_claimed_fairly,
  )
}

fn check_promises(before: State, after: State, edit tx: Tx) {
  is_promised_once = after.jobs.all_changes(before.jobs, (_, _, now) => {
    promise = now?.task.promise() else return true
    after.jobs.count_by(it => it.part, promise.part) == 1
      and after.jobs.count_by(it => it.part, promise.need) == 1
  })

  tx.guard_rule("a part is promised to one bike, and a need gets one part", is_promised_once)

  // A promise can be spoiled by a change to its job, or to either of its parts.
  all_fit = after.jobs.all_changes(
    before.jobs,
    (_, _, now) => can_be_kept(after, now?.task.promise()),
  )
    and after.parts.all_changes(before.parts, (id, _, _) => {
      can_be_kept(after, after.job_for(id)?.1.task.promise())
    })

  tx.guard_rule("a promised part is good, and fits", all_fit)
}

fn can_be_kept(state: State, promise: Promise?) -> Bool {
  made = promise else return true
  state.parts.get(made.part) is some(part)
    and state.parts.get(made.need) is some(need)
    and part.condition == :good
    and need.condition != :good
    and parts.fits(part.spec, need.spec)
}
