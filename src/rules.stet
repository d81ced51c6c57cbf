// The rules that every change has to follow, whichever route makes it. A change that breaks one
// saves nothing. Routes refuse such requests first, so these are for the day that one has a bug.
import server/saved_state { Tx }
import ./state { State }

pub fn check(before: State, after: State, edit tx: Tx) {
  State { people: _ } = after  // A new table won't compile until it's listed here.
  check_people(before, after, edit tx)
}

fn check_people(before: State, after: State, edit tx: Tx) {
  // Only the account that the server's settings name has a `tx.role` above 0.
  is_just_joining = after.people.all_changes(before.people, (id, was, now) => {
    id == tx.user_id
      and was is none
      and now is some(person)
      and person.skills.is_empty()
      and (person.role == :outsider or tx.role > 0)
  })

  tx.guard_rule(
    "only a coordinator gives out roles and skills",
    is_just_joining or before.role_of(tx.user_id) == :coordinator,
  )
}
