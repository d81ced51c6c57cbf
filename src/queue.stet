// Who may take a job, and handing it back.
import error
import server/saved_state { Tx }
import ./holds
import ./planning
import ./standing
import ./state { Job, State }
import ./validity

pub type Refusal = taken | lacks_skill | own_repair

// Returns why this person can't claim the job, or none if they can, once any hold on it has ended.
//
// Holds are left out because `may_keep` asks this of a claimed job, as if it were free. Counting
// them would hand back a removal that's under way, whenever its claimant's skills were edited while
// its bike was stuck.
pub fn refusal(state: State, person_id: Str, job: Job) -> Refusal? {
  claim (result is none)
    == (job.claimed_by is none
      and state.has_skill(person_id, job.skill)
      and not (job.task is :safety_check and state.has_repaired(person_id, job.bike)))

  if not state.has_skill(person_id, job.skill) { return :lacks_skill }
  if job.task is :safety_check and state.has_repaired(person_id, job.bike) { return :own_repair }
  if job.claimed_by is not none { return :taken }
  none
}

pub fn Refusal.error(self) -> error.Error {
  match self {
    :taken => error.conflict("Someone else has claimed that job.", "taken")
    :lacks_skill => error.forbidden("That job takes a skill that you don't have.", "lacks_skill")
    :own_repair =>
      error.forbidden("You worked on that bike, so someone else checks it.", "own_repair")
  }
}

// Claiming a job that's already yours changes nothing.
pub fn claim_job(edit state: State, tx: Tx, id: Str) -> Job {
  claim if succeeds and validity.is_valid(old state) { validity.is_valid(state) }

  claim if succeeds
      and validity.is_valid(old state)
      and (old state).jobs.row(id) is some(job)
      and job.claimed_by is none
      and job.task is :removal(promise) {
    validity.is_beyond_the_bins(state, promise.need)
  }

  // A claim makes no shortage.
  claim every part_id: Text {
    every bike_id: Text {
      standing.is_shortage(state, part_id, bike_id)
        == standing.is_shortage(old state, part_id, bike_id)
    }
  }

  var job = error.found(state.jobs.get(id))
  if job.claimed_by == some(tx.user_id) { return job }
  if refusal(state, tx.user_id, job) is some(reason) { fail reason.error() }
  if holds.is_on_hold(state, job) {
    fail error.conflict("The bike that the part is for still has a shortage.", "on_hold")
  }

  if job.task.promise() is not none {
    var bike = state.bike(job.bike)
    bike.repairers.push_unique(tx.user_id)
    state.bikes.put(job.bike, bike)
  }

  job.claimed_by = tx.user_id
  state.jobs.put(id, job)
  prove every group: List<Text> {
    if validity.has_used_up_the_bins(old state, group) {
      validity.has_used_up_the_bins(state, group)
    }
  } by {
    prove every part_id: Text {
      if (old state).is_claimed(part_id) { state.is_claimed(part_id) }
    }
  }

  job
}

// A coordinator may do this for someone who has gone home.
pub fn hand_back(edit state: State, edit tx: Tx, id: Str) {
  claim if succeeds and validity.is_valid(old state) { validity.is_valid(state) }

  var job = error.found(state.jobs.get(id))
  if job.claimed_by != some(tx.user_id) and state.role_of(tx.user_id) != :coordinator {
    fail not_yours()
  }

  job.claimed_by = none
  state.jobs.put(id, job)
  planning.replan(edit state, edit tx)
}

fn may_keep(state: State, person_id: Str, job: Job) -> Bool {
  refusal(state, person_id, Job { ..job, claimed_by: none }) is none
}

// Frees the jobs that this person could no longer claim. Replan afterward.
pub fn hand_back_barred(edit state: State, person_id: Str) {
  claim if validity.can_be_planned(old state) { validity.can_be_planned(state) }
  claim every id: Text {
    if state.jobs.row(id) is some(job) and job.claimed_by is some(claimant) {
      (old state).jobs.row(id) == job and (claimant != person_id or may_keep(state, claimant, job))
    }
  }

  theirs = state.jobs.all_with_key(it => it.claimed_by, person_id).to_map()
  for id, job in theirs {
    invariant every other: Text {
      if state.jobs.row(other) is some(claimed) and claimed.claimed_by is not none {
        (old state).jobs.row(other) == claimed
          and (claimed.claimed_by != person_id
            or _rest.has(other)
            or may_keep(state, person_id, claimed))
      }
    }

    if not may_keep(state, person_id, job) { state.jobs.put(id, Job { ..job, claimed_by: none }) }
  }
}

// Takes the caller's own job out of the queue, so that its result can be recorded.
pub fn finish(edit state: State, tx: Tx, id: Str) -> Job {
  job = error.found(state.jobs.get(id))
  if job.claimed_by != some(tx.user_id) { fail not_yours() }

  state.jobs.remove(id)
  job
}

fn not_yours() -> error.Error {
  error.forbidden("You haven't claimed that job.", "not_your_job")
}
