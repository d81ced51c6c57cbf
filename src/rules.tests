// These break each rule on purpose. The routes never do, so nothing else would notice if a rule
// were weakened or removed.
import ./parts { Skill }
import ./state { Bike, Job, Person }

fn workshop() -> State {
  var state = State {}
  state.people.put("cora", Person { name: "cora", role: :coordinator })
  for name in ["ann", "bo"] {
    state.people.put(name, Person { name, role: :volunteer, skills: copy Skill.all[..] })
  }

  state.bikes.put("new", Bike { label: "new" })
  state.jobs.put("inspect", Job { bike: "new", task: :inspection, skill: :inspection })
  state
}

// Returns the name of the rule that `user_id` would break by this edit, or "".
fn broken(before: State, user_id: Str, make_edit: fn(edit State)) -> Text {
  var after = copy before, tx = saved_state.fake_tx(user_id, Moment.epoch())
  make_edit(edit after)
  saved_state.run_rules(before, after, edit tx)
  if tx.broken_rule is some(e) { e.text() } else { "" }
}

test "only a coordinator gives out roles and skills" {
  rule = "only a coordinator gives out roles and skills"
  boss = Person { name: "ann", role: :coordinator }
  expect broken(workshop(), "cora", state => state.people.put("ann", boss)) == ""
  expect broken(workshop(), "ann", state => state.people.put("ann", boss)) == rule
  expect broken(workshop(), "new", state => state.people.put("new", boss)) == rule
}

fn give(edit state: State, job_id: Str, person_id: Str) {
  expect state.jobs.update(job_id, job => { job.holder = person_id })
}

test "a job is claimed only while it's free, by someone with its skill" {
  rule = "a job is claimed only while it's free, by someone with its skill"
  var before = workshop()
  expect broken(before, "ann", state => give(edit state, "inspect", "ann")) == ""
  expect broken(before, "ann", state => give(edit state, "inspect", "bo")) == rule
  expect broken(before, "cora", state => give(edit state, "inspect", "cora")) == rule
  give(edit before, "inspect", "bo")
  expect broken(before, "ann", state => give(edit state, "inspect", "ann")) == rule
}
