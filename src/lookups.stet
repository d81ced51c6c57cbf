// The questions that other modules ask of the tables, and the few edits that they share.
part of state

// ## People

pub fn State.role_of(self, person_id: Str) -> Role {
  claim result == if @people.get(person_id) is some(person) { person.role } else { :outsider }

  @people.get(person_id)?.role else :outsider
}

pub fn State.has_skill(self, person_id: Str, skill: Skill) -> Bool {
  claim result == (@people.get(person_id) is some(person) and person.skills.has(skill))

  @people.get(person_id)?.skills.has(skill) else false
}

pub fn State.name_of(self, person_id: Str) -> Text {
  @people.get(person_id)?.name else panic("a person is never removed")
}

// Whether `id` is this person's account, or an earlier one of theirs.
pub fn State.has_account(self, person_id: Str, id: Str) -> Bool {
  claim result
    == (id == person_id
      or (@people.row(person_id) is some(person) and person.earlier_accounts.has(id)))

  id == person_id or (@people.get(person_id)?.earlier_accounts.has(id) else false)
}

// Under any of their accounts.
pub fn State.has_repaired(self, person_id: Str, bike_id: Str) -> Bool {
  claim result
    == (@bikes.row(bike_id) is some(bike)
      and any id in bike.repairers { @has_account(person_id, id) })

  @bikes.get(bike_id)?.repairers.any(id => @has_account(person_id, id)) else false
}

// Whether the bike is ready on the word of this person, who also repaired it.
pub fn State.has_passed_own_repair(self, person_id: Str, bike_id: Str) -> Bool {
  claim result
    == (@bikes.row(bike_id) is some(bike)
      and bike.stage == :ready
      and bike.passed_by is some(checker)
      and @has_account(person_id, checker)
      and @has_repaired(person_id, bike_id))

  @bikes.get(bike_id) is some(bike)
    and bike.stage == :ready
    and bike.passed_by is some(checker)
    and @has_account(person_id, checker)
    and @has_repaired(person_id, bike_id)
}

// ## Bikes

// For an id from another row. Bikes and people are never removed.
pub fn State.bike(self, id: Str) -> Bike { @bikes.get(id) else panic("a bike is never removed") }

pub fn State.bikes_here(self) -> List<(Text, Bike)> {
  claim result.all_distinct(row => row.0)
  claim every (id, bike) in result { @bikes.row(id) == bike }
  claim every id: Text {
    if @bikes.row(id) is some(bike) and bike.is_here() { lists(result, id) }
  }

  @bikes.all_with_key(it => it.here, only_key).to_list()
}

// Whether the bike has a sound frame and needs nothing, so that only its safety check is left.
pub fn State.is_whole(self, bike_id: Str) -> Bool {
  claim result
    == (@bikes.row(bike_id)?.stage == :in_repair and validity.needs_nothing(self, bike_id))

  @bikes.get(bike_id)?.stage == :in_repair and @needs_of(bike_id).is_empty()
}

// Oldest first.
pub fn State.failed_checks_of(self, bike_id: Str) -> List<FailedCheck> {
  @failed_checks.all().under(bike_id).values()
}

// ## Parts

// For an id from another row.
pub fn State.part(self, id: Str) -> Part {
  @parts.get(id) else panic("a part outlasts the rows that name it")
}

pub fn State.bike_needing(self, need_id: Str) -> Text { @part(need_id).needy_bike() }

pub fn State.parts_on(self, bike_id: Str) -> List<(Text, Part)> {
  claim @has_parts(result)
  claim every id: Text { lists(result, id) == @is_on(id, bike_id) }

  @parts.all_with_key(it => it.bike, bike_id).to_list()
}

pub fn State.needs_of(self, bike_id: Str) -> List<(Text, Part)> {
  claim @has_parts(result)
  claim every id: Text {
    lists(result, id) == (@is_on(id, bike_id) and @parts.row(id)?.condition != :good)
  }

  @parts_on(bike_id).filter(((_, part)) => part.condition != :good)
}

pub fn State.good_parts_of(self, bike_id: Str) -> List<(Text, Part)> {
  claim @has_parts(result)
  claim every (id, part) in result { @is_on(id, bike_id) and part.condition == :good }

  @parts_on(bike_id).filter(((_, part)) => part.condition == :good)
}

pub fn State.loose_parts(self) -> List<(Text, Part)> {
  claim @has_parts(result)
  claim every id: Text { lists(result, id) == @is_loose(id) }

  @parts.all_with_key(it => it.loose, only_key).to_list()
}

pub spec fn State.is_on(self, part_id: Str, bike_id: Str) -> Bool {
  @parts.row(part_id) is some(part) and part.place is :on_bike(id) and id == bike_id
}

pub spec fn State.is_loose(self, part_id: Str) -> Bool {
  @parts.row(part_id) is some(part) and part.place is :in_bin(_)
}

// Whether these are rows of the parts table, with none given twice.
pub spec fn State.has_parts(self, rows: [(Text, Part)]) -> Bool {
  rows.all_distinct(row => row.0) and every (id, part) in rows { @parts.row(id) == part }
}

pub spec fn lists<T: Exact>(rows: [(Text, T)], id: Str) -> Bool {
  any row in rows { row.0 == id }
}

// ## Jobs

pub fn State.jobs_on(self, bike_id: Str) -> List<(Text, Job)> {
  claim every (id, job) in result { @jobs.row(id) == job and job.bike == bike_id }
  claim every id: Text {
    if @jobs.row(id) is some(job) and job.bike == bike_id { lists(result, id) }
  }

  @jobs.all_with_key(it => it.bike, bike_id).to_list()
}

pub fn State.jobs_claimed_by(self, person_id: Str) -> List<(Text, Job)> {
  claim every (id, job) in result { @jobs.row(id) == job and job.claimed_by == some(person_id) }

  @jobs.all_with_key(it => it.claimed_by, person_id).to_list()
}

// The jobs whose promises name this part or need. Unless a rule is broken, there's at most one.
pub fn State.jobs_naming(self, part_id: Str) -> List<(Text, Job)> {
  claim every (id, job) in result { @jobs.row(id) == job and job.names(part_id) }
  claim every id: Text {
    if @jobs.row(id) is some(job) and job.names(part_id) { lists(result, id) }
  }

  @jobs.all_with_key(it => it.part, part_id).to_list()
}

pub fn State.job_for(self, part_id: Str) -> (Text, Job)? { @jobs_naming(part_id).pop() }

// Whether someone has claimed the job for this part or need.
pub fn State.is_in_claimed_job(self, part_id: Str) -> Bool {
  claim result == @is_claimed(part_id)

  @jobs_naming(part_id).any(((_, job)) => job.claimed_by is not none)
}

// The proofs' term for `is_in_claimed_job`, which doesn't rely on the index.
pub spec fn State.is_claimed(self, part_id: Str) -> Bool {
  any id: Text {
    @jobs.row(id) is some(job) and job.claimed_by is not none and job.names(part_id)
  }
}

// Whether someone has the bike on a stand, or is removing a part for it.
pub fn State.is_being_worked_on(self, bike_id: Str) -> Bool {
  claim result or every id: Text {
    if @jobs.row(id) is some(job) and job.claimed_by is not none {
      job.bike != bike_id
        and if job.task.promise() is some(promise) { not @is_on(promise.need, bike_id) }
    }
  }

  @jobs_on(bike_id).any(((_, job)) => job.claimed_by is not none)
    or @parts_on(bike_id).any(((id, _)) => @is_in_claimed_job(id))
}

// ## Orders

// The orders that name this need or kept part. Unless a rule is broken, there's at most one.
pub fn State.orders_naming(self, part_id: Str) -> List<(Text, Order)> {
  claim every (id, order) in result { @orders.row(id) == order and order.names(part_id) }
  claim every id: Text {
    if @orders.row(id) is some(order) and order.names(part_id) { lists(result, id) }
  }

  @orders.all_with_key(it => it.part, part_id).to_list()
}

pub fn State.order_for(self, part_id: Str) -> Order? { @orders_naming(part_id).pop()?.1 }

pub spec fn State.is_ordered(self, part_id: Str) -> Bool {
  any id: Text { @orders.row(id) is some(order) and order.names(part_id) }
}

pub fn State.has_orders(self, bike_id: Str) -> Bool {
  claim result or every id: Text {
    if @orders.row(id) is some(order) { not @is_on(order.need, bike_id) }
  }

  @parts_on(bike_id).any(((id, _)) => not @orders_naming(id).is_empty())
}

// Whether a claimed job or an order has this part or need, which then isn't shared out.
pub fn State.is_spoken_for(self, part_id: Str) -> Bool {
  claim result == (@is_claimed(part_id) or @is_ordered(part_id))

  @is_in_claimed_job(part_id) or not @orders_naming(part_id).is_empty()
}

// ## Edits

pub fn State.set_stage(edit self, bike_id: Str, stage: Stage) {
  @bikes.put(bike_id, Bike { ..@bike(bike_id), stage })
}

pub fn State.set_condition(edit self, part_id: Str, condition: Condition) {
  @parts.put(part_id, Part { ..@part(part_id), condition })
}

pub fn State.forget_parts(edit self, rows: [(Text, Part)]) {
  claim every id: Text {
    @parts.row(id) == if lists(rows, id) { none } else { (old @parts).row(id) }
  }

  for (id, _) in rows { @parts.remove(id) }
}

// For a loose part that's used up or gone. Any order that it was kept for ends.
pub fn State.remove_loose_part(edit self, part_id: Str) {
  @end_orders_naming(part_id)
  @parts.remove(part_id)
}

fn State.end_orders_naming(edit self, part_id: Str) {
  claim every id: Text {
    if (old @orders).row(id) is some(order) and order.names(part_id) {
      @orders.row(id) is none
    } else {
      @orders.row(id) == (old @orders).row(id)
    }
  }

  ended = @orders_naming(part_id)
  for done, (id, _) in ended {
    invariant every other: Text {
      @orders.row(other)
        == if lists(ended[..done], other) { none } else { (old @orders).row(other) }
    }

    @orders.remove(id)
  }
}
