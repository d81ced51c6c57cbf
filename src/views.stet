// How rows are shown to clients. These are separate from the stored types, so that either can
// change without the other.
import format { Flat }
import json { Json }
import ./holds { Holds }
import ./parts { Condition, Kind, Skill }
import ./standing
import ./state { Bike, Decision, Job, Order, Person, Role, Stage, State, Task }

pub data PersonView is Json {
  id: Text,
  name: Text,
  role: Role,
  skills: List<Skill>,
  replaced_by: Text?,
}

pub fn person(id: Str, row: Person) -> PersonView {
  PersonView {
    id,
    name: row.name,
    role: row.role,
    skills: row.skills,
    replaced_by: row.replaced_by,
  }
}

pub data BikeName is Json { id: Text, label: Text }

pub fn bike_name(state: State, id: Str) -> BikeName { BikeName { id, label: state.bike(id).label } }

pub data BikeSummary is Json {
  id: Text,
  label: Text,
  stage: Stage,
  decision: Decision,
  needs: Int,
  shortages: Int,
  on_order: Int,
}

pub fn bike_summary(state: State, id: Str) -> BikeSummary {
  row = state.bike(id)
  BikeSummary {
    id,
    label: row.label,
    stage: row.stage,
    decision: row.decision,
    needs: state.needs_of(id).size,
    shortages: standing.shortages(state, id).size,
    on_order: standing.on_order(state, id),
  }
}

pub data BikeView is Json {
  summary: Flat<BikeSummary>,
  repaired_by: List<Text>,
  passed_by: Text?,
  failed_checks: List<FailedCheckView>,
  parts: List<PartView>,
  jobs: List<JobView>,
}

pub fn bike(state: State, id: Str) -> BikeView {
  Bike { repairers, passed_by, stage, .. } = state.bike(id)
  var holds = Holds(state)
  BikeView {
    summary: Flat(bike_summary(state, id)),
    repaired_by: repairers.map(person_id => state.name_of(person_id)),
    passed_by: if stage is (:ready | :ridden_out) {
      passed_by.map(person_id => state.name_of(person_id))
    } else {
      none
    },
    failed_checks: failed_checks(state, id),
    parts: state.parts_on(id).map(((part_id, _)) => part(state, part_id)),
    jobs: state.jobs_on(id).map(((job_id, row)) => job(state, job_id, row, edit holds)),
  }
}

pub data FaultView is Json { kind: Kind, condition: Condition }
pub data FailedCheckView is Json { by: Text, faults: List<FaultView>, note: Text? }

fn failed_checks(state: State, bike_id: Str) -> List<FailedCheckView> {
  state.failed_checks_of(bike_id).map(check => FailedCheckView {
    by: state.name_of(check.by),
    faults: check.faults.map(fault => FaultView { kind: fault.kind, condition: fault.condition }),
    note: check.note,
  })
}

pub data PartView is Json {
  id: Text,
  kind: Kind,
  sizes: Map<Text, Text>,
  condition: Condition,
  bin: Text?,
  bike: BikeName?,
  job: Text?,  // the one whose promise names this part or need
}

pub fn part(state: State, id: Str) -> PartView {
  row = state.part(id)
  PartView {
    id,
    kind: row.spec.kind,
    sizes: Map.of(row.spec.sizes, size => (size.name, size.value)),
    condition: row.condition,
    bin: if row.place is :in_bin(bin) { bin } else { none },
    bike: if row.place is :on_bike(bike_id) { bike_name(state, bike_id) } else { none },
    job: state.job_for(id)?.0,
  }
}

// A removal or a fitting has the `part` to fetch, and the `need` that it's for. The other jobs
// have their bike's `failed_checks`.
pub data JobView is Json {
  id: Text,
  task: Text,
  skill: Skill,
  bike: BikeName,
  part: PartView?,
  need: PartView?,
  claimed_by: Text?,
  on_hold: Bool?,  // true, or left out
  failed_checks: List<FailedCheckView>?,
}

pub fn job(state: State, id: Str, row: Job, edit holds: Holds) -> JobView {
  promise = row.task.promise()
  JobView {
    id,
    task: task_name(row.task),
    skill: row.skill,
    bike: bike_name(state, row.bike),
    part: promise.map(made => part(state, made.part)),
    need: promise.map(made => part(state, made.need)),
    claimed_by: row.claimed_by.map(claimant => state.name_of(claimant)),
    on_hold: if holds.has(row) { true } else { none },
    failed_checks: if promise is none { failed_checks(state, row.bike) } else { none },
  }
}

table task_name(task: Task) -> Str {
  :inspection   => "inspection"
  :removal(_)   => "removal"
  :fitting(_)   => "fitting"
  :safety_check => "safety_check"
}

// `part` is null until it arrives.
pub data OrderView { id: Text, need: PartView, part: PartView? }
pub OrderView is Json { writes_null = true }

pub fn order(state: State, id: Str, row: Order) -> OrderView {
  OrderView { id, need: part(state, row.need), part: row.part.map(kept => part(state, kept)) }
}
