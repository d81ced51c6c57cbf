// The stored types. Rows are kept in memory, and each change is synced to a log on disk before its
// response is sent. The part `enforcement` has what each change is checked for, and `lookups` has
// the methods of State.
part enforcement, lookups

import server/saved_state { Tx }
import server/store
import ./parts { Condition, Kind, Price, Skill, Spec }
import ./rules
import ./validity

// Anyone may join, and is an outsider until a coordinator lets them in.
pub type Role = outsider | volunteer | coordinator

pub data Person {
  name: Text,
  role: Role = :outsider,
  skills: List<Skill> = [],
  replaced_by: Text? = none,          // the id of the account that took this one's place
  earlier_accounts: List<Text> = [],  // those that it has replaced, and all of theirs
}

pub data PersonIndexes { role: store.Index<Text> }

pub PersonIndexes is store.Indexes<Text, Person> {
  fn add_keys(edit self, _id: Text, person: Person) { @role.add(person.role.name) }
}

pub type Label = Text
  where not it.is_blank() and it.char_count() <= 80, "must have 1 to 80 characters"

pub type Stage = awaiting_inspection | in_repair | beyond_repair | ready | ridden_out | scrapped

// What a coordinator has said. An undecided bike is repaired too, but may be proposed as a donor.
pub type Decision = undecided | keeper | donor

pub data Bike {
  label: Label,
  stage: Stage = :awaiting_inspection,
  decision: Decision = :undecided,
  // Everyone who has claimed a removal or a fitting on it. Someone who handed the job back may have
  // done half of it, so nobody is ever taken off this list.
  repairers: List<Text> = [],
  passed_by: Text? = none,  // who last passed it at a safety check
}

// A donor that's waiting for a new inspection gives nothing, since its record is in doubt.
pub fn Bike.gives_parts(self) -> Bool {
  @decision == :donor and @stage is (:in_repair | :beyond_repair)
}

pub fn Bike.wants_parts(self) -> Bool { @stage == :in_repair and @decision != :donor }

pub fn Bike.is_here(self) -> Bool { @stage is not (:ridden_out | :scrapped) }

// For an index that's just a set of rows. A proof knows that the walk of one key gives no row
// twice, which it doesn't know of a whole index.
const only_key = ""

pub data BikeIndexes { here: store.Index<Text> }

pub BikeIndexes is store.Indexes<Text, Bike> {
  fn add_keys(edit self, _id: Text, bike: Bike) {
    if bike.is_here() { @here.add(only_key) }
  }
}

pub type Place = on_bike(Text) | in_bin(Text)

// A part that's on a bike stands for its place there. If it isn't good, the bike needs another with
// the same sizes, and the row is called a need. Only a row's condition ever changes.
pub data Part { spec: Spec, condition: Condition, place: Place }

pub fn Part.needy_bike(self) -> Text {
  :on_bike(bike_id) = @place else panic("a need is on a bike")
  bike_id
}

pub data PartIndexes {
  bike: store.Index<Text>,
  loose: store.Index<Text>,
  loose_kind: store.Index<Text>,
}

pub PartIndexes is store.Indexes<Text, Part> {
  fn add_keys(edit self, _id: Text, part: Part) {
    match part.place {
      :on_bike(bike_id) => @bike.add(bike_id)
      :in_bin(_) => {
        @loose.add(only_key)
        @loose_kind.add(part.spec.kind.name)
      }
    }
  }
}

// Sets `part` aside to meet `need`. Both are ids of parts.
pub data Promise { need: Text, part: Text }

// A promise exists only as the job that would keep it.
pub type Task = inspection | removal(Promise) | fitting(Promise) | safety_check

pub fn Task.promise(self) -> Promise? {
  match self {
    :removal(promise) | :fitting(promise) => promise
    :inspection | :safety_check => none
  }
}

// Work that's waiting or under way. `bike` is the one that goes on the stand, and `claimed_by` is
// the person who has claimed it.
pub data Job { bike: Text, task: Task, skill: Skill, claimed_by: Text? = none }
pub Job is store.Row { claimed_by as "holder" }  // the name that it has always been saved under

pub spec fn Job.names(self, part_id: Str) -> Bool {
  @task.promise() is some(promise) and (promise.part == part_id or promise.need == part_id)
}

pub data JobIndexes {
  bike: store.Index<Text>,
  claimed_by: store.Index<Text>,
  part: store.Index<Text>,  // by both the need and the part that's promised to it
}

pub JobIndexes is store.Indexes<Text, Job> {
  fn add_keys(edit self, _id: Text, job: Job) {
    @bike.add(job.bike)
    if job.claimed_by is some(claimant) { @claimed_by.add(claimant) }
    if job.task.promise() is some(promise) {
      @part.add(promise.need)
      @part.add(promise.part)
    }
  }
}

pub type Jobs = store.Table<Text, Job, store.InMemory, JobIndexes>

// A part that's bought for `need`. Once it has arrived, `part` is its id in the bins.
pub data Order { need: Text, part: Text? = none }

pub spec fn Order.names(self, part_id: Str) -> Bool {
  @need == part_id or (@part is some(kept) and kept == part_id)
}

pub data OrderIndexes {
  part: store.Index<Text>,  // by both the need and the part that's kept for it
}

pub OrderIndexes is store.Indexes<Text, Order> {
  fn add_keys(edit self, _id: Text, order: Order) {
    @part.add(order.need)
    if order.part is some(kept) { @part.add(kept) }
  }
}

pub type Note = Text where 1 <= it.size <= 500, "must have 1 to 500 bytes"

// It doesn't name the part's row, which a new inspection would replace.
pub data FoundFault { kind: Kind, condition: Condition }

// `by` is the checker's id.
pub data FailedCheck { by: Text, faults: List<FoundFault>, note: Note? }

// Each table's key is an id. A person's is that of their account, and a price's is its kind's name.
// A failed check's comes after its bike's, so a bike's are together, oldest first.
pub type State {
  pub people: store.Table<Text, Person, store.InMemory, PersonIndexes> = store.Table(),
  pub bikes: store.Table<Text, Bike, store.InMemory, BikeIndexes> = store.Table(),
  pub parts: store.Table<Text, Part, store.InMemory, PartIndexes> = store.Table(),
  pub jobs: Jobs = store.Table(),
  pub prices: store.Table<Text, Price> = store.Table(),
  pub orders: store.Table<Text, Order, store.InMemory, OrderIndexes> = store.Table(),
  pub failed_checks: store.Table<(Text, Text), FailedCheck> = store.Table(),
}

pub State is store.Tables

pub const database = saved_state.Database<State>.new()
