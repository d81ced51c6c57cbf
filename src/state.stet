// The stored data. Rows are kept in memory, and each change is synced to a log on disk before its
// response is sent.
import server/saved_state { Tx }
import server/store
import ./parts { Condition, Kind, Price, Skill, Spec }
import ./rules
import ./validity

// Anyone may join, and is an outsider until a coordinator lets them in.
pub type Role = outsider | volunteer | coordinator

pub data Person {
  name: Text,
  role: Role = :outsider,
  skills: List<Skill> = [],
  replaced_by: Text? = none,          // the id of the account that took this one's place
  earlier_accounts: List<Text> = [],  // those that it has replaced, and all of theirs
}

pub data PersonIndexes { role: store.Index<Text> }

pub PersonIndexes is store.Indexes<Text, Person> {
  fn add_keys(edit self, _id: Text, person: Person) { @role.add(person.role.name) }
}

pub type Label = Text
  where not it.is_blank() and it.char_count() <= 80, "must have 1 to 80 characters"

pub type Stage = awaiting_inspection | in_repair | beyond_repair | ready | ridden_out | scrapped

// What a coordinator has said. An undecided bike is repaired too, but may be proposed as a donor.
pub type Decision = undecided | keeper | donor

pub data Bike {
  label: Label,
  stage: Stage = :awaiting_inspection,
  decision: Decision = :undecided,
  // Everyone who has claimed a removal or a fitting on it. Someone who handed the job back may have
  // done half of it, so nobody is ever taken off this list.
  repairers: List<Text> = [],
  passed_by: Text? = none,  // who last passed it at a safety check
}

// A donor that's waiting for a new inspection gives nothing, since its record is in doubt.
pub fn Bike.gives_parts(self) -> Bool {
  @decision == :donor and @stage is (:in_repair | :beyond_repair)
}

pub fn Bike.wants_parts(self) -> Bool { @stage == :in_repair and @decision != :donor }

pub fn Bike.is_here(self) -> Bool { @stage is not (:ridden_out | :scrapped) }

// For an index that's just a set of rows. A proof knows that the walk of one key gives no row
// twice, which it doesn't know of a whole index.
const only_key = ""

pub data BikeIndexes { here: store.Index<Text> }

pub BikeIndexes is store.Indexes<Text, Bike> {
  fn add_keys(edit self, _id: Text, bike: Bike) {
    if bike.is_here() { @here.add(only_key) }
  }
}

pub type Place = on_bike(Text) | in_bin(Text)

// A part that's on a bike stands for its place there. If it isn't good, the bike needs another with
// the same sizes, and the row is called a need. Only a row's condition ever changes.
pub data Part { spec: Spec, condition: Condition, place: Place }

pub fn Part.needy_bike(self) -> Text {
  :on_bike(bike_id) = @place else panic("a need is on a bike")
  bike_id
}

pub data PartIndexes {
  bike: store.Index<Text>,
  loose: store.Index<Text>,
  loose_kind: store.Index<Text>,
}

pub PartIndexes is store.Indexes<Text, Part> {
  fn add_keys(edit self, _id: Text, part: Part) {
    match part.place {
      :on_bike(bike_id) => @bike.add(bike_id)
      :in_bin(_) => {
        @loose.add(only_key)
        @loose_kind.add(part.spec.kind.name)
      }
    }
  }
}

// Sets `part` aside to meet `need`. Both are ids of parts.
pub data Promise { need: Text, part: Text }

// A promise exists only as the job that would keep it.
pub type Task = inspection | removal(Promise) | fitting(Promise) | safety_check

pub fn Task.promise(self) -> Promise? {
  match self {
    :removal(promise) | :fitting(promise) => promise
    :inspection | :safety_check => none
  }
}

// Work that's waiting or under way. `bike` is the one that goes on the stand, and `holder` is the
// person who has claimed it.
pub data Job { bike: Text, task: Task, skill: Skill, holder: Text? = none }

pub spec fn Job.names(self, part_id: Str) -> Bool {
  @task.promise() is some(promise) and (promise.part == part_id or promise.need == part_id)
}

pub data JobIndexes {
  bike: store.Index<Text>,
  holder: store.Index<Text>,
  part: store.Index<Text>,  // by both the need and the part that's promised to it
}

pub JobIndexes is store.Indexes<Text, Job> {
  fn add_keys(edit self, _id: Text, job: Job) {
    @bike.add(job.bike)
    if job.holder is some(holder) { @holder.add(holder) }
    if job.task.promise() is some(promise) {
      @part.add(promise.need)
      @part.add(promise.part)
    }
  }
}

pub type Jobs = store.Table<Text, Job, store.InMemory, JobIndexes>

// A part that's bought for `need`. Once it has arrived, `part` is its id in the bins.
pub data Order { need: Text, part: Text? = none }

pub spec fn Order.names(self, part_id: Str) -> Bool {
  @need == part_id or (@part is some(kept) and kept == part_id)
}

pub data OrderIndexes {
  part: store.Index<Text>,  // by both the need and the part that's kept for it
}

pub OrderIndexes is store.Indexes<Text, Order> {
  fn add_keys(edit self, _id: Text, order: Order) {
    @part.add(order.need)
    if order.part is some(kept) { @part.add(kept) }
  }
}

pub type Note = Text where 1 <= it.size <= 500, "must have 1 to 500 bytes"

// It doesn't name the part's row, which a new inspection would replace.
pub data FoundFault { kind: Kind, condition: Condition }

// `by` is the checker's id.
pub data FailedCheck { by: Text, faults: List<FoundFault>, note: Note? }

// Each table's key is an id. A person's is that of their account, and a price's is its kind's name.
// A failed check's comes after its bike's, so a bike's are together, oldest first.
pub type State {
  pub people: store.Table<Text, Person, store.InMemory, PersonIndexes> = store.Table(),
  pub bikes: store.Table<Text, Bike, store.InMemory, BikeIndexes> = store.Table(),
  pub parts: store.Table<Text, Part, store.InMemory, PartIndexes> = store.Table(),
  pub jobs: Jobs = store.Table(),
  pub prices: store.Table<Text, Price> = store.Table(),
  pub orders: store.Table<Text, Order, store.InMemory, OrderIndexes> = store.Table(),
  pub failed_checks: store.Table<(Text, Text), FailedCheck> = store.Table(),
}

pub State is store.Tables

pub const database = saved_state.Database<State>.new()

pub State is saved_state.Stored {
  keeps_members = true

  // A change that breaks one of these saves nothing, whichever route makes it. Routes refuse such
  // requests first, so these are for the day that one has a bug.
  fn rules(before: State, after: State, edit tx: Tx) {
    // A new table has to be listed here.
    State { people: _, bikes: _, parts: _, jobs: _, prices: _, orders: _, failed_checks: _ } = after
    user = tx.user_id

    roles_are_given = tx.keeps_rule(
      "only a coordinator gives out roles and skills",
      rules.roles_are_given(before, after, user, tx.role > 0),
    )
    proved require roles_are_given

    coordinators_replace = tx.keeps_rule(
      "only a coordinator replaces an account",
      rules.coordinators_replace(before, after, user),
    )
    proved require coordinators_replace

    replacements_are_final = tx.keeps_rule(
      "a replaced account stays an outsider for good",
      rules.replacements_are_final(before, after),
    )
    proved require replacements_are_final

    replacements_demote_nobody = tx.keeps_rule(
      "a replacement never lowers the new account's role",
      rules.replacements_demote_nobody(before, after),
    )
    proved require replacements_demote_nobody

    claims_are_fair = tx.keeps_rule(
      "a job is claimed only while it's free, by someone with its skill",
      rules.claims_are_fair(before, after, user),
    )
    proved require claims_are_fair

    holders_keep_their_skills = tx.keeps_rule(
      "nobody holds a job after losing its skill",
      rules.holders_keep_their_skills(before, after),
    )
    proved require holders_keep_their_skills

    parts_are_promised_once = rules.parts_are_promised_once(before, after)
    tx.guard_rule(
      "a part is promised to one bike, and a need gets one part",
      parts_are_promised_once,
    )

    promised_parts_fit = rules.promised_parts_fit(before, after)
    tx.guard_rule("a promised part is good, and fits", promised_parts_fit)

    orders_are_honored = rules.orders_are_honored(before, after)
    tx.guard_rule(
      "an ordered need and its part are promised only to each other",
      orders_are_honored,
    )

    jobs_name_their_skills = rules.jobs_name_their_skills(before, after)
    tx.guard_rule("a job names the skill for its task and its kind of part", jobs_name_their_skills)

    coordinators_decide = tx.keeps_rule(
      "only a coordinator decides that a bike is a donor",
      rules.coordinators_decide(before, after, user),
    )
    proved require coordinators_decide

    approvals_lapse = tx.keeps_rule(
      "a donor that's found whole stops being one",
      rules.approvals_lapse(before, after),
    )
    proved require approvals_lapse

    jobs_strip_only_donors = rules.jobs_strip_only_donors(before, after)
    tx.guard_rule("no job takes a part off a bike that isn't a donor", jobs_strip_only_donors)

    parts_come_only_off_donors = rules.parts_come_only_off_donors(before, after, user)
    tx.guard_rule("a part comes off a bike only if it's a donor", parts_come_only_off_donors)

    bins_come_first = rules.bins_come_first(before, after)
    tx.guard_rule("no removal starts while the bins would do", bins_come_first)

    sound_bikes_are_spared = tx.keeps_rule(
      "nobody starts to strip a sound frame for a bike that has a shortage",
      rules.sound_bikes_are_spared(before, after),
    )
    proved require sound_bikes_are_spared

    repairers_are_remembered = tx.keeps_rule(
      "whoever works on a bike is remembered as its repairer",
      rules.repairers_are_remembered(before, after),
    )
    proved require repairers_are_remembered

    fittings_name_their_bikes = rules.fittings_name_their_bikes(before, after)
    tx.guard_rule("a fitting is a job on the bike that gets the part", fittings_name_their_bikes)

    checks_go_to_others = tx.keeps_rule(
      "no repairer is given a bike's safety check",
      rules.checks_go_to_others(before, after),
    )
    proved require checks_go_to_others

    checks_are_independent = tx.keeps_rule(
      "nobody passes a bike that they repaired",
      rules.checks_are_independent(before, after, user),
    )
    proved require checks_are_independent

    accounts_are_remembered = tx.keeps_rule(
      "a person's earlier accounts are remembered as theirs",
      rules.accounts_are_remembered(before, after),
    )
    proved require accounts_are_remembered

    own_checks_are_undone = tx.keeps_rule(
      "nobody keeps a check of what they repaired under another account",
      rules.own_checks_are_undone(before, after),
    )
    proved require own_checks_are_undone

    ready_bikes_were_checked = rules.ready_bikes_were_checked(before, after, user)
    tx.guard_rule(
      "a bike is ready only when it needs nothing and its checker says so",
      ready_bikes_were_checked,
    )

    checked_bikes_stay_as_they_were = rules.checked_bikes_stay_as_they_were(before, after)
    tx.guard_rule("a bike rides out just as it was checked", checked_bikes_stay_as_they_were)

    only_ready_bikes_ride_out =
      tx.keeps_rule("only a ready bike rides out", rules.only_ready_bikes_ride_out(before, after))
    proved require only_ready_bikes_ride_out

    failures_are_recorded = tx.keeps_rule(
      "a safety check that fails is recorded on its bike",
      rules.failures_are_recorded(before, after),
    )
    proved require failures_are_recorded

    failures_are_kept = tx.keeps_rule(
      "a failed safety check is kept for good",
      rules.failures_are_kept(before, after),
    )
    proved require failures_are_kept

    // This one is checked, but not proved.
    tx.guard_rule(
      "a stuck bike keeps no loose part from one that could roll",
      rules.stuck_bikes_hold_nobody_up(before, after),
    )

    // The other rules are proved of a valid workshop, and every change keeps it valid. Only the
    // tests that break a rule on purpose skip these.
    if not tx.skips_proof {
      proved require if validity.is_valid(before) { validity.is_valid(after) }
      proved require if validity.is_valid(before) { parts_are_promised_once }
      proved require if validity.is_valid(before) { promised_parts_fit }
      proved require if validity.is_valid(before) { orders_are_honored }
      proved require if validity.is_valid(before) { jobs_name_their_skills }
      proved require if validity.is_valid(before) { jobs_strip_only_donors }
      proved require if validity.is_valid(before) { parts_come_only_off_donors }
      proved require if validity.is_valid(before) { bins_come_first }
      proved require if validity.is_valid(before) { fittings_name_their_bikes }
      proved require if validity.is_valid(before) { ready_bikes_were_checked }
      proved require if validity.is_valid(before) { checked_bikes_stay_as_they_were }
    }
  }
}

pub fn State.role_of(self, person_id: Str) -> Role {
  claim result == if @people.get(person_id) is some(person) { person.role } else { :outsider }

  @people.get(person_id)?.role else :outsider
}

pub fn State.has_skill(self, person_id: Str, skill: Skill) -> Bool {
  claim result == (@people.get(person_id) is some(person) and person.skills.has(skill))

  @people.get(person_id)?.skills.has(skill) else false
}

// For an id from another row. Bikes and people are never removed.
pub fn State.bike(self, id: Str) -> Bike { @bikes.get(id) else panic("a bike is never removed") }

// For an id from another row.
pub fn State.part(self, id: Str) -> Part {
  @parts.get(id) else panic("a part outlasts the rows that name it")
}

pub fn State.bike_needing(self, need_id: Str) -> Text { @part(need_id).needy_bike() }

pub fn State.name_of(self, person_id: Str) -> Text {
  @people.get(person_id)?.name else panic("a person is never removed")
}

pub spec fn State.is_on(self, part_id: Str, bike_id: Str) -> Bool {
  @parts.row(part_id) is some(part) and part.place is :on_bike(id) and id == bike_id
}

pub spec fn State.is_loose(self, part_id: Str) -> Bool {
  @parts.row(part_id) is some(part) and part.place is :in_bin(_)
}

// Whether these are rows of the parts table, with none given twice.
pub spec fn State.has_parts(self, rows: [(Text, Part)]) -> Bool {
  rows.all_distinct(row => row.0) and every (id, part) in rows { @parts.row(id) == part }
}

pub spec fn lists<T: Exact>(rows: [(Text, T)], id: Str) -> Bool {
  any row in rows { row.0 == id }
}

pub fn State.parts_on(self, bike_id: Str) -> List<(Text, Part)> {
  claim @has_parts(result)
  claim every id: Text { lists(result, id) == @is_on(id, bike_id) }

  @parts.all_with_key(it => it.bike, bike_id).to_list()
}

pub fn State.needs_of(self, bike_id: Str) -> List<(Text, Part)> {
  claim @has_parts(result)
  claim every id: Text {
    lists(result, id) == (@is_on(id, bike_id) and @parts.row(id)?.condition != :good)
  }

  @parts_on(bike_id).filter(((_, part)) => part.condition != :good)
}

// Whether the bike has a sound frame and needs nothing, so that only its safety check is left.
pub fn State.is_whole(self, bike_id: Str) -> Bool {
  claim result
    == (@bikes.row(bike_id)?.stage == :in_repair and validity.needs_nothing(self, bike_id))

  @bikes.get(bike_id)?.stage == :in_repair and @needs_of(bike_id).is_empty()
}

// The jobs whose promises name this part or need. Unless a rule is broken, there's at most one.
pub fn State.jobs_naming(self, part_id: Str) -> List<(Text, Job)> {
  claim every (id, job) in result { @jobs.row(id) == job and job.names(part_id) }
  claim every id: Text {
    if @jobs.row(id) is some(job) and job.names(part_id) { lists(result, id) }
  }

  @jobs.all_with_key(it => it.part, part_id).to_list()
}

pub fn State.job_for(self, part_id: Str) -> (Text, Job)? { @jobs_naming(part_id).pop() }

// Whether someone has claimed the job for this part or need.
pub fn State.is_in_hand(self, part_id: Str) -> Bool {
  claim result == @is_claimed(part_id)

  @jobs_naming(part_id).any(((_, job)) => job.holder is not none)
}

pub spec fn State.is_claimed(self, part_id: Str) -> Bool {
  any id: Text {
    @jobs.row(id) is some(job) and job.holder is not none and job.names(part_id)
  }
}

// The orders that name this need or kept part. Unless a rule is broken, there's at most one.
pub fn State.orders_naming(self, part_id: Str) -> List<(Text, Order)> {
  claim every (id, order) in result { @orders.row(id) == order and order.names(part_id) }
  claim every id: Text {
    if @orders.row(id) is some(order) and order.names(part_id) { lists(result, id) }
  }

  @orders.all_with_key(it => it.part, part_id).to_list()
}

pub fn State.order_for(self, part_id: Str) -> Order? { @orders_naming(part_id).pop()?.1 }

pub spec fn State.is_ordered(self, part_id: Str) -> Bool {
  any id: Text { @orders.row(id) is some(order) and order.names(part_id) }
}

// Whether a claimed job or an order has this part or need, which then isn't shared out.
pub fn State.is_spoken_for(self, part_id: Str) -> Bool {
  claim result == (@is_claimed(part_id) or @is_ordered(part_id))

  @is_in_hand(part_id) or not @orders_naming(part_id).is_empty()
}

pub fn State.has_orders(self, bike_id: Str) -> Bool {
  claim result or every id: Text {
    if @orders.row(id) is some(order) { not @is_on(order.need, bike_id) }
  }

  @parts_on(bike_id).any(((id, _)) => not @orders_naming(id).is_empty())
}

// Whether someone has the bike on a stand, or is removing a part for it.
pub fn State.is_being_worked_on(self, bike_id: Str) -> Bool {
  claim result or every id: Text {
    if @jobs.row(id) is some(job) and job.holder is not none {
      job.bike != bike_id
        and if job.task.promise() is some(promise) { not @is_on(promise.need, bike_id) }
    }
  }

  @jobs_on(bike_id).any(((_, job)) => job.holder is not none)
    or @parts_on(bike_id).any(((id, _)) => @is_in_hand(id))
}

pub fn State.jobs_on(self, bike_id: Str) -> List<(Text, Job)> {
  claim every (id, job) in result { @jobs.row(id) == job and job.bike == bike_id }
  claim every id: Text {
    if @jobs.row(id) is some(job) and job.bike == bike_id { lists(result, id) }
  }

  @jobs.all_with_key(it => it.bike, bike_id).to_list()
}

pub fn State.jobs_held_by(self, person_id: Str) -> List<(Text, Job)> {
  claim every (id, job) in result { @jobs.row(id) == job and job.holder == some(person_id) }

  @jobs.all_with_key(it => it.holder, person_id).to_list()
}

// Oldest first.
pub fn State.failed_checks_of(self, bike_id: Str) -> List<FailedCheck> {
  @failed_checks.all().under(bike_id).values()
}

pub fn State.bikes_here(self) -> List<(Text, Bike)> {
  claim result.all_distinct(row => row.0)
  claim every (id, bike) in result { @bikes.row(id) == bike }
  claim every id: Text {
    if @bikes.row(id) is some(bike) and bike.is_here() { lists(result, id) }
  }

  @bikes.all_with_key(it => it.here, only_key).to_list()
}

pub fn State.good_parts_of(self, bike_id: Str) -> List<(Text, Part)> {
  claim @has_parts(result)
  claim every (id, part) in result { @is_on(id, bike_id) and part.condition == :good }

  @parts_on(bike_id).filter(((_, part)) => part.condition == :good)
}

pub fn State.loose_parts(self) -> List<(Text, Part)> {
  claim @has_parts(result)
  claim every id: Text { lists(result, id) == @is_loose(id) }

  @parts.all_with_key(it => it.loose, only_key).to_list()
}

// Whether `id` is this person's account, or an earlier one of theirs.
pub fn State.has_account(self, person_id: Str, id: Str) -> Bool {
  claim result
    == (id == person_id
      or (@people.row(person_id) is some(person) and person.earlier_accounts.has(id)))

  id == person_id or (@people.get(person_id)?.earlier_accounts.has(id) else false)
}

// Under any of their accounts.
pub fn State.has_repaired(self, person_id: Str, bike_id: Str) -> Bool {
  claim result
    == (@bikes.row(bike_id) is some(bike)
      and any id in bike.repairers { @has_account(person_id, id) })

  @bikes.get(bike_id)?.repairers.any(id => @has_account(person_id, id)) else false
}

// Whether the bike is ready on the word of this person, who also repaired it.
pub fn State.has_passed_own_repair(self, person_id: Str, bike_id: Str) -> Bool {
  claim result
    == (@bikes.row(bike_id) is some(bike)
      and bike.stage == :ready
      and bike.passed_by is some(checker)
      and @has_account(person_id, checker)
      and @has_repaired(person_id, bike_id))

  @bikes.get(bike_id) is some(bike)
    and bike.stage == :ready
    and bike.passed_by is some(checker)
    and @has_account(person_id, checker)
    and @has_repaired(person_id, bike_id)
}

pub fn State.set_stage(edit self, bike_id: Str, stage: Stage) {
  @bikes.put(bike_id, Bike { ..@bike(bike_id), stage })
}

pub fn State.set_condition(edit self, part_id: Str, condition: Condition) {
  @parts.put(part_id, Part { ..@part(part_id), condition })
}

pub fn State.forget_parts(edit self, rows: [(Text, Part)]) {
  claim every id: Text {
    @parts.row(id) == if lists(rows, id) { none } else { (old @parts).row(id) }
  }

  for (id, _) in rows { @parts.remove(id) }
}

// For a loose part that's used up or gone. Any order that it was kept for ends.
pub fn State.remove_loose_part(edit self, part_id: Str) {
  @end_orders_naming(part_id)
  @parts.remove(part_id)
}

fn State.end_orders_naming(edit self, part_id: Str) {
  claim every id: Text {
    if (old @orders).row(id) is some(order) and order.names(part_id) {
      @orders.row(id) is none
    } else {
      @orders.row(id) == (old @orders).row(id)
    }
  }

  ended = @orders_naming(part_id)
  for done, (id, _) in ended {
    invariant every other: Text {
      @orders.row(other)
        == if lists(ended[..done], other) { none } else { (old @orders).row(other) }
    }

    @orders.remove(id)
  }
}
