// The rules that every change has to follow, whichever route makes it. A change that breaks one
// saves nothing. Routes refuse such requests first, so these are for the day that one has a bug.
import server/saved_state { Tx }
import ./state { State }

pub fn check(before: State, after: State, edit tx: Tx) {
  // A new table won't compile until it's listed here.
  State { people: _, bikes: _, parts: _, jobs: _ } = after
  check_people(before, after, edit tx)
  check_holders(before, after, edit tx)
}

fn check_people(before: State, after: State, edit tx: Tx) {
  // Only the account that the server's settings name has a `tx.role` above 0.
  is_just_joining = after.people.all_changes(before.people, (id, was, now) => {
    id == tx.user_id
      and was is none
      and now is some(person)
      and person.skills.is_empty()
      and (person.role == :outsider or tx.role > 0)
  })

  tx.guard_rule(
    "only a coordinator gives out roles and skills",
    is_just_joining or before.role_of(tx.user_id) == :coordinator,
  )
}

fn check_holders(before: State, after: State, edit tx: Tx) {
  is_claimed_fairly = after.jobs.all_changes(before.jobs, (_, was, now) => {
    job = now else return true
    holder = job.holder else return true
    was == now
      or (holder == tx.user_id and was?.holder is none and after.has_skill(holder, job.skill))
  })

  tx.guard_rule(
    "a job is claimed only while it's free, by someone with its skill",
    is_claimed_fairly,
  )
}
