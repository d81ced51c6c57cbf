// The stored data. Rows are kept in memory, and each change is synced to a log on disk before its
// response is sent.
import server/saved_state { Tx }
import server/store
import ./rules

// Anyone may join, and is an outsider until a coordinator lets them in.
pub type Role = outsider | volunteer | coordinator

pub type Skill = inspection | wheels | brakes | drivetrain | steering | general | safety_check

pub data Person { name: Text, role: Role = :outsider, skills: List<Skill> = [] }

pub data PersonIndexes { role: store.Index<Text> }

pub PersonIndexes is store.Indexes<Text, Person> {
  fn add_keys(edit self, _id: Text, person: Person) { @role.add(person.role.name) }
}

// Each table's key is an id. A person's is that of their account.
pub type State {
  pub people: store.Table<Text, Person, store.InMemory, PersonIndexes> = store.Table(),
}

pub State is store.Tables

pub const database = saved_state.Database<State>.new()

pub State is saved_state.Stored {
  keeps_members = true

  fn rules(before: State, after: State, edit tx: Tx) { rules.check(before, after, edit tx) }
}

pub fn State.role_of(self, person_id: Str) -> Role {
  claim result == if @people.get(person_id) is some(person) { person.role } else { :outsider }

  @people.get(person_id)?.role else :outsider
}
