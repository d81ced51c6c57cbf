// What each kind of job changes when its claimant reports on it. Each function returns the id of
// the bike that was on the stand.
import error
import server/saved_state { Tx }
import ./parts { Condition, Fault, Spec }
import ./planning
import ./queue
import ./state { Bike, FailedCheck, FoundFault, Label, Note, Part, Promise, State }
import ./validity

// Enough for a tricycle's tires or a tandem's saddles.
const max_of_a_kind = 4

pub data Finding { spec: Spec, condition: Condition }

pub fn record_inspection(
  edit state: State,
  edit tx: Tx,
  job_id: Str,
  frame_is_sound: Bool,
  findings: [Finding],
) -> Text {
  claim if succeeds and validity.is_valid(old state) { validity.is_valid(state) }

  job = queue.finish(edit state, tx, job_id)
  if job.task is not :inspection { fail wrong_task() }

  for _, alike in findings.group_by(finding => finding.spec.kind) {
    if alike.size > max_of_a_kind {
      fail error.bad_request("A bike may have {max_of_a_kind} parts of a kind.", "too_many_parts")
    }
  }

  // An earlier inspection's rows go last, so that a proof knows that no id is used again.
  earlier = state.parts_on(job.bike)

  // Only a bike in repair has orders, so none names those rows.
  prove if validity.is_valid(old state) {
    every id: Text {
      if state.orders.row(id) is some(order) {
        validity.is_sound_order(state, order) and not state.is_on(order.need, job.bike)
      }
    }
  }

  for Finding { spec, condition } in findings {
    invariant every id: Text {
      if (old state).parts.row(id) is some(part) {
        state.parts.row(id) == part
      } else {
        state.parts.row(id) is none or state.is_on(id, job.bike)
      }
    }

    state.parts.insert(tx.new_id(), Part { spec, condition, place: :on_bike(job.bike) })
  }

  state.forget_parts(earlier)
  state.set_stage(job.bike, if frame_is_sound { :in_repair } else { :beyond_repair })

  // It was approved as something worse than it has turned out to be.
  bike = state.bike(job.bike)
  if bike.decision == :donor and state.is_whole(job.bike) {
    state.bikes.put(job.bike, Bike { ..bike, decision: :undecided })
  }

  prove if validity.is_valid(old state) {
    every id: Text {
      if state.orders.row(id) is some(order) { validity.is_sound_order(state, order) }
    }
  }

  planning.replan(edit state, edit tx)
  job.bike
}

// The part that this job was promised is no longer good where it was, so it can't be promised
// again.
spec fn has_spent_its_part(before: State, after: State, job_id: Str) -> Bool {
  before.jobs.row(job_id)?.task.promise() is some(promise)
    and after.parts.row(promise.part)?.condition != :good
}

// The part goes into a bin under a new id, and its place on the donor is left empty.
pub fn record_removal(edit state: State, edit tx: Tx, job_id: Str, bin: Label) -> Text {
  claim if succeeds and validity.is_valid(old state) { validity.is_valid(state) }
  claim if succeeds and validity.is_valid(old state) {
    has_spent_its_part(old state, state, job_id)
  }

  job = queue.finish(edit state, tx, job_id)
  :removal(promise) = job.task else fail wrong_task()

  loose_id = tx.new_id()
  state.parts.insert(loose_id, Part { ..state.part(promise.part), place: :in_bin(bin) })
  state.set_condition(promise.part, :missing)
  planning.replan_keeping(edit state, edit tx, Promise { need: promise.need, part: loose_id })
  job.bike
}

// The loose part is used up, and its place on the bike is good again.
pub fn record_fitting(edit state: State, edit tx: Tx, job_id: Str) -> Text {
  claim if succeeds and validity.is_valid(old state) { validity.is_valid(state) }
  claim if succeeds and validity.is_valid(old state) {
    has_spent_its_part(old state, state, job_id)
  }

  job = queue.finish(edit state, tx, job_id)
  :fitting(promise) = job.task else fail wrong_task()

  state.remove_loose_part(promise.part)
  state.set_condition(promise.need, :good)
  planning.replan(edit state, edit tx)
  job.bike
}

// The promised part is no use. A loose one is thrown away, and one on a donor stays there, marked.
// Either way it's never offered again, and the need looks for another source.
pub fn record_fault(
  edit state: State,
  edit tx: Tx,
  job_id: Str,
  fault: Fault,
  discard: Bool,
) -> Text {
  claim if succeeds and validity.is_valid(old state) { validity.is_valid(state) }
  claim if succeeds and validity.is_valid(old state) {
    has_spent_its_part(old state, state, job_id)
  }

  // "Seized" may well mean the bike's old part, so it costs a loose one only if they say so.
  claim every id: Text {
    if fault == :seized and not discard and (old state).is_loose(id) { state.is_loose(id) }
  }

  job = queue.finish(edit state, tx, job_id)
  match job.task {
    :removal(promise) => state.set_condition(promise.part, fault.condition)
    :fitting(_) if fault == :seized and not discard => fail which_part()
    :fitting(promise) => state.remove_loose_part(promise.part)
    :inspection | :safety_check => fail wrong_task()
  }

  planning.replan(edit state, edit tx)
  job.bike
}

pub data FaultyPart { id: Text, fault: Fault }

// A bike that fails with no part to blame, as for a bent frame, goes back for inspection.
pub type CheckResult = passed | failed(faulty: List<FaultyPart>, note: Note?)

pub fn record_check(edit state: State, edit tx: Tx, job_id: Str, outcome: CheckResult) -> Text {
  claim if succeeds and validity.is_valid(old state) { validity.is_valid(state) }

  job = queue.finish(edit state, tx, job_id)
  if job.task is not :safety_check { fail wrong_task() }
  if state.has_repaired(tx.user_id, job.bike) { fail queue.Refusal.own_repair.error() }

  match outcome {
    :passed => state.bikes.put(job.bike, Bike {
      ..state.bike(job.bike),
      stage: :ready,
      passed_by: tx.user_id,
    })
    :failed(faulty, note) => {
      record_failure(edit state, edit tx, job.bike, faulty, note)
      if faulty.is_empty() { state.set_stage(job.bike, :awaiting_inspection) }
    }
  }

  planning.replan(edit state, edit tx)
  job.bike
}

// Each faulty part becomes a need.
fn record_failure(edit state: State, edit tx: Tx, bike_id: Str, faulty: [FaultyPart], note: Note?) {
  // Only this bike's parts change.
  claim every other: Text {
    state.parts.row(other) == (old state).parts.row(other)
      or (state.is_on(other, bike_id) and (old state).is_on(other, bike_id))
  }

  var faults = List<FoundFault>()
  for FaultyPart { id, fault } in faulty {
    invariant every other: Text {
      state.parts.row(other) == (old state).parts.row(other)
        or (state.is_on(other, bike_id) and (old state).is_on(other, bike_id))
    }

    if state.parts.get(id)?.place != some(:on_bike(bike_id)) {
      fail error.bad_request("A faulty part isn't on that bike.", "wrong_part")
    }

    state.set_condition(id, fault.condition)
    faults.push(FoundFault { kind: state.part(id).spec.kind, condition: fault.condition })
  }

  state.failed_checks.insert((bike_id, tx.new_id()), FailedCheck { by: tx.user_id, faults, note })
}

fn wrong_task() -> error.Error {
  error.conflict("That report is for another kind of job.", "wrong_task")
}

fn which_part() -> error.Error {
  error.conflict(
    "The loose part would be thrown away, so send discard if that's the one that's seized. If the old part is stuck, hand the job back and tell a coordinator.",
    "which_part",
  )
}
