// Who may read and change the workshop's data. All of its volunteers share all of it, and outsiders
// get none. Handlers reach it through this module.
import error
import server/http { Request, Response, SignedIn }
import server/saved_state { Tx }
import ./state { database, Role, State }

pub type Audience = volunteers | coordinators

table is_in(role: Role, audience: Audience) -> Bool {
  :coordinator | _           => true
  :volunteer   | :volunteers => true
  _            | _           => false
}

fn permit(state: State, person_id: Str, audience: Audience) {
  claim succeeds
    == (state.role_of(person_id) == :coordinator
      or (state.role_of(person_id) == :volunteer and audience == :volunteers))

  role = state.role_of(person_id)
  if role == :outsider {
    fail error.forbidden("Ask a coordinator to let you in.", "outsider")
  }

  if not is_in(role, audience) {
    fail error.forbidden("Only a coordinator can do that.", "not_coordinator")
  }
}

pub fn read<T: Owned + Copy>(
  request: Request,
  caller: SignedIn<Text>,
  audience: Audience,
  look: fn(State) -> T fails error.Error,
) -> T {
  database.read(request, state => {
    permit(state, caller.id, audience)
    look(state)
  })
}

// The role is tested inside the change, so it can't be taken away in between.
pub inline fn write_as_volunteer(
  request: Request,
  caller: SignedIn<Text>,
  change: fn(edit State, edit Tx) -> Response fails error.Error,
) -> Response {
  database.write(request, caller, (state, tx) => {
    permit(state, tx.user_id, :volunteers)
    change(edit state, edit tx)
  })
}

// This is a function of its own because a rule's proof can't see an audience that's passed in.
pub inline fn write_as_coordinator(
  request: Request,
  caller: SignedIn<Text>,
  change: fn(edit State, edit Tx) -> Response fails error.Error,
) -> Response {
  database.write(request, caller, (state, tx) => {
    permit(state, tx.user_id, :coordinators)
    change(edit state, edit tx)
  })
}
