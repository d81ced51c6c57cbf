// The rules that every change to the tables has to pass. src/rules.stet says what each one means,
// in the same groups and the same order.
//
// A change that breaks one saves nothing, whichever route makes it. Routes refuse such requests
// first, so these are for the day that one has a bug. `keeps_rule` and `guard_rule` check alike,
// and the line after each says what's proved:
// - `proved require x` says that no route breaks the rule, whatever the tables had in them.
// - `proved require if was_valid { x }` says that none does in a valid workshop. One that began
//   empty is always valid, but that isn't known of data that an earlier release wrote.
part of state

pub State is saved_state.Stored {
  keeps_members = true

  fn rules(before: State, after: State, edit tx: Tx) {
    // A new table has to be listed here.
    State { people: _, bikes: _, parts: _, jobs: _, prices: _, orders: _, failed_checks: _ } = after
    user = tx.user_id

    // Every change keeps the workshop valid. Only the tests that break a rule on purpose skip
    // proofs.
    spec was_valid = not tx.skips_proof and validity.is_valid(before)
    proved require if was_valid { validity.is_valid(after) }

    // ## People

    // `tx.role` is sign-in's own number for an account, and not its `Role` in the workshop. It's 0
    // for everyone who joins, and 1 for a coordinator whom the server's settings add.
    is_from_settings = tx.role > 0
    roles_are_given = tx.keeps_rule(
      "only a coordinator gives out roles and skills",
      rules.roles_are_given(before, after, user, is_from_settings),
    )
    proved require roles_are_given

    coordinators_replace = tx.keeps_rule(
      "only a coordinator replaces an account",
      rules.coordinators_replace(before, after, user),
    )
    proved require coordinators_replace

    replacements_are_final = tx.keeps_rule(
      "a replaced account stays an outsider for good",
      rules.replacements_are_final(before, after),
    )
    proved require replacements_are_final

    replacements_demote_nobody = tx.keeps_rule(
      "a replacement never lowers the new account's role",
      rules.replacements_demote_nobody(before, after),
    )
    proved require replacements_demote_nobody

    // ## Promises

    parts_are_promised_once = rules.parts_are_promised_once(before, after)
    tx.guard_rule(
      "a part is promised to one bike, and a need gets one part",
      parts_are_promised_once,
    )
    proved require if was_valid { parts_are_promised_once }

    promised_parts_fit = rules.promised_parts_fit(before, after)
    tx.guard_rule("a promised part is good, and fits", promised_parts_fit)
    proved require if was_valid { promised_parts_fit }

    orders_are_honored = rules.orders_are_honored(before, after)
    tx.guard_rule(
      "an ordered need and its part are promised only to each other",
      orders_are_honored,
    )
    proved require if was_valid { orders_are_honored }

    // This one is checked, but not proved.
    tx.guard_rule(
      "a stuck bike keeps no loose part from one that could roll",
      rules.stuck_bikes_delay_nobody(before, after),
    )

    // ## Jobs

    claims_are_fair = tx.keeps_rule(
      "a job is claimed only while it's free, by someone with its skill",
      rules.claims_are_fair(before, after, user),
    )
    proved require claims_are_fair

    claimants_keep_their_skills = tx.keeps_rule(
      "nobody keeps a job after losing its skill",
      rules.claimants_keep_their_skills(before, after),
    )
    proved require claimants_keep_their_skills

    jobs_name_their_skills = rules.jobs_name_their_skills(before, after)
    tx.guard_rule("a job names the skill for its task and its kind of part", jobs_name_their_skills)
    proved require if was_valid { jobs_name_their_skills }

    // ## Stripping

    coordinators_decide = tx.keeps_rule(
      "only a coordinator decides that a bike is a donor",
      rules.coordinators_decide(before, after, user),
    )
    proved require coordinators_decide

    approvals_lapse = tx.keeps_rule(
      "a donor that's found whole stops being one",
      rules.approvals_lapse(before, after),
    )
    proved require approvals_lapse

    jobs_strip_only_donors = rules.jobs_strip_only_donors(before, after)
    tx.guard_rule("no job takes a part off a bike that isn't a donor", jobs_strip_only_donors)
    proved require if was_valid { jobs_strip_only_donors }

    parts_come_only_off_donors = rules.parts_come_only_off_donors(before, after, user)
    tx.guard_rule("a part comes off a bike only if it's a donor", parts_come_only_off_donors)
    proved require if was_valid { parts_come_only_off_donors }

    bins_come_first = rules.bins_come_first(before, after)
    tx.guard_rule("no removal starts while the bins would do", bins_come_first)
    proved require if was_valid { bins_come_first }

    sound_bikes_are_spared = tx.keeps_rule(
      "nobody starts to strip a sound frame for a bike that has a shortage",
      rules.sound_bikes_are_spared(before, after),
    )
    proved require sound_bikes_are_spared

    // ## Safety

    repairers_are_remembered = tx.keeps_rule(
      "whoever works on a bike is remembered as its repairer",
      rules.repairers_are_remembered(before, after),
    )
    proved require repairers_are_remembered

    fittings_name_their_bikes = rules.fittings_name_their_bikes(before, after)
    tx.guard_rule("a fitting is a job on the bike that gets the part", fittings_name_their_bikes)
    proved require if was_valid { fittings_name_their_bikes }

    checks_go_to_others = tx.keeps_rule(
      "no repairer is given a bike's safety check",
      rules.checks_go_to_others(before, after),
    )
    proved require checks_go_to_others

    checks_are_independent = tx.keeps_rule(
      "nobody passes a bike that they repaired",
      rules.checks_are_independent(before, after, user),
    )
    proved require checks_are_independent

    accounts_are_remembered = tx.keeps_rule(
      "a person's earlier accounts are remembered as theirs",
      rules.accounts_are_remembered(before, after),
    )
    proved require accounts_are_remembered

    own_checks_are_undone = tx.keeps_rule(
      "nobody keeps a check of what they repaired under another account",
      rules.own_checks_are_undone(before, after),
    )
    proved require own_checks_are_undone

    ready_bikes_were_checked = rules.ready_bikes_were_checked(before, after, user)
    tx.guard_rule(
      "a bike is ready only when it needs nothing and its checker says so",
      ready_bikes_were_checked,
    )
    proved require if was_valid { ready_bikes_were_checked }

    checked_bikes_stay_as_they_were = rules.checked_bikes_stay_as_they_were(before, after)
    tx.guard_rule("a bike rides out just as it was checked", checked_bikes_stay_as_they_were)
    proved require if was_valid { checked_bikes_stay_as_they_were }

    only_ready_bikes_ride_out =
      tx.keeps_rule("only a ready bike rides out", rules.only_ready_bikes_ride_out(before, after))
    proved require only_ready_bikes_ride_out

    failures_are_recorded = tx.keeps_rule(
      "a safety check that fails is recorded on its bike",
      rules.failures_are_recorded(before, after),
    )
    proved require failures_are_recorded

    failures_are_kept = tx.keeps_rule(
      "a failed safety check is kept for good",
      rules.failures_are_kept(before, after),
    )
    proved require failures_are_kept
  }
}
