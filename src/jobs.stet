// The routes by which volunteers find, claim and finish jobs.
import error
import json { Json }
import server/http { Request, Response, SignedIn }
import server/verbs { Verbs }
import ./access
import ./holds { Holds }
import ./parts { Condition, Fault, Kind, TypedSizes }
import ./queue
import ./standing
import ./state { Label, Note }
import ./views { JobView }
import ./work { CheckResult, FaultyPart, Finding }

pub fn add_routes(edit router: http.Router<Text>) {
  router.read("GET /jobs", list)
  router.write("POST /jobs/:id/claim", claim_job)
  router.write("POST /jobs/:id/hand-back", hand_back)
  router.write("POST /jobs/:id/inspected", inspected)
  router.write("POST /jobs/:id/removed", removed)
  router.write("POST /jobs/:id/fitted", fitted)
  router.write("POST /jobs/:id/faulty", faulty)
  router.write("POST /jobs/:id/checked", checked)
}

data Wanted is http.Query { all: Bool = false }
data JobList is Json { jobs: List<JobView> }

// Lists the jobs that the caller has claimed or could claim, unless they ask for all.
fn list(caller: SignedIn<Text>, request: Request, wanted: Wanted) -> JobList {
  access.read(request, caller, :volunteers, state => {
    var holds = Holds(state), jobs = List<JobView>()
    for (id, job) in standing.most_useful_first(state) {
      is_listed = wanted.all
        or job.claimed_by == some(caller.id)
        or (queue.refusal(state, caller.id, job) is none and not holds.has(job))
      if is_listed { jobs.push(views.job(state, id, job, edit holds)) }
    }

    JobList { jobs }
  })
}

fn claim_job(caller: SignedIn<Text>, request: Request, id: Str) -> Response {
  access.write_as_volunteer(request, caller, (state, tx) => {
    job = queue.claim_job(edit state, tx, id)
    var holds = Holds(state)
    http.json_of(200, views.job(state, id, job, edit holds))
  })
}

fn hand_back(caller: SignedIn<Text>, request: Request, id: Str) -> Response {
  access.write_as_volunteer(request, caller, (state, tx) => {
    queue.hand_back(edit state, edit tx, id)
    http.empty(204)
  })
}

data InspectedPart is Json { kind: Kind, sizes: TypedSizes, condition: Condition }
data Inspection is Json { frame_is_sound: Bool, parts: List<InspectedPart> }

fn inspected(caller: SignedIn<Text>, request: Request, id: Str, report: Inspection) -> Response {
  access.write_as_volunteer(request, caller, (state, tx) => {
    findings = report.parts.map(part => {
      Finding { spec: parts.read_spec(part.kind, part.sizes), condition: part.condition }
    })

    bike_id = work.record_inspection(edit state, edit tx, id, report.frame_is_sound, findings)
    http.json_of(200, views.bike(state, bike_id))
  })
}

data Removal is Json { bin: Label }

fn removed(caller: SignedIn<Text>, request: Request, id: Str, report: Removal) -> Response {
  access.write_as_volunteer(request, caller, (state, tx) => {
    bike_id = work.record_removal(edit state, edit tx, id, report.bin)
    http.json_of(200, views.bike(state, bike_id))
  })
}

fn fitted(caller: SignedIn<Text>, request: Request, id: Str) -> Response {
  access.write_as_volunteer(request, caller, (state, tx) => {
    bike_id = work.record_fitting(edit state, edit tx, id)
    http.json_of(200, views.bike(state, bike_id))
  })
}

data FaultReport is Json { condition: Fault, discard: Bool = false }

fn faulty(caller: SignedIn<Text>, request: Request, id: Str, report: FaultReport) -> Response {
  access.write_as_volunteer(request, caller, (state, tx) => {
    bike_id = work.record_fault(edit state, edit tx, id, report.condition, report.discard)
    http.json_of(200, views.bike(state, bike_id))
  })
}

data CheckFault is Json { part: Text, condition: Fault }
data CheckReport is Json { passed: Bool, faults: List<CheckFault> = [], note: Note? }

fn checked(caller: SignedIn<Text>, request: Request, id: Str, report: CheckReport) -> Response {
  access.write_as_volunteer(request, caller, (state, tx) => {
    faults = report.faults.map(found => FaultyPart { id: found.part, fault: found.condition })
    error.check(
      not report.passed or faults.is_empty(),
      "A bike with faults can't pass.",
      "has_faults",
    )
    error.check(not report.passed or report.note is none, "Only a failure has a note.", "has_note")
    outcome: CheckResult = if report.passed { :passed } else { :failed(faults, report.note) }
    bike_id = work.record_check(edit state, edit tx, id, outcome)
    http.json_of(200, views.bike(state, bike_id))
  })
}
