// How rows are shown to clients. These are separate from the stored types, so that either can
// change without the other.
import format { Flat }
import json { Json }
import ./parts { Condition, Kind, Skill }
import ./state { Job, Stage, State }

pub data BikeName is Json { id: Text, label: Text }

pub fn bike_name(state: State, id: Str) -> BikeName { BikeName { id, label: state.bike(id).label } }

pub data BikeSummary is Json { id: Text, label: Text, stage: Stage }

pub fn bike_summary(state: State, id: Str) -> BikeSummary {
  row = state.bike(id)
  BikeSummary { id, label: row.label, stage: row.stage }
}

pub data BikeView is Json { summary: Flat<BikeSummary>, parts: List<PartView>, jobs: List<JobView> }

pub fn bike(state: State, id: Str) -> BikeView {
  BikeView {
    summary: Flat(bike_summary(state, id)),
    parts: state.parts_on(id).map(((part_id, _)) => part(state, part_id)),
    jobs: state.jobs.all_with_key(it => it.bike, id).map(row => job(state, row.key(), row.value())),
  }
}

pub data PartView is Json {
  id: Text,
  kind: Kind,
  sizes: Map<Text, Text>,
  condition: Condition,
  bin: Text?,
}

pub fn part(state: State, id: Str) -> PartView {
  row = state.part(id)
  PartView {
    id,
    kind: row.spec.kind,
    sizes: Map.of(row.spec.sizes, size => (size.name, size.value)),
    condition: row.condition,
    bin: if row.place is :in_bin(bin) { bin } else { none },
  }
}

pub data JobView is Json { id: Text, task: Text, skill: Skill, bike: BikeName, claimed_by: Text? }

pub fn job(state: State, id: Str, row: Job) -> JobView {
  JobView {
    id,
    task: row.task.name,
    skill: row.skill,
    bike: bike_name(state, row.bike),
    claimed_by: row.holder.map(holder => state.name_of(holder)),
  }
}
