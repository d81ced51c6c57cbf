// The stored data. Rows are kept in memory, and each change is synced to a log on disk before its
// response is sent.
import server/saved_state { Tx }
import server/store

// Anyone may join, and is an outsider until a coordinator lets them in.
pub type Role = outsider | volunteer | coordinator

pub data Person { name: Text, role: Role = :outsider }

pub type State {
  pub people: store.Table<Text, Person> = store.Table(),  // by account id
}

pub State is store.Tables

pub const database = saved_state.Database<State>.new()

pub State is saved_state.Stored {
  keeps_members = true

  fn rules(before: State, after: State, edit tx: Tx) {
    State { people } = after

    is_just_joining = people.all_changes(before.people, (id, was, now) => {
      id == tx.user_id and was is none and now?.role == :outsider
    })

    tx.guard_rule("everyone joins as an outsider", is_just_joining)
  }
}
