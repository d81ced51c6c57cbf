fn seatpost(sizes: [(Text, SizeText)]) -> Spec { read_spec(:seatpost, Map.of_pairs(sizes)) }

test "sizes are the same whatever their order, case and spacing" {
  expect seatpost([("Length", "350 "), (" clamp", "Round")])
    == seatpost([("clamp", "round"), ("length", "350")])
}

test "a size that's blank, too long or given twice is refused" {
  expect seatpost([(" ", "1")]) fails error.Error { status: 400, .. }
  expect seatpost([("length", " ")]) fails error.Error { status: 400, .. }
  expect seatpost([("x".repeat(41), "1")]) fails error.Error { status: 400, .. }
  expect seatpost([("length", "1"), ("Length", "2")]) fails error.Error { status: 400, .. }
}

test "a part fits only if it has every size that the bike needs" {
  need = seatpost([("diameter", "27.2"), ("length", "350")])
  expect fits(need, need)
  expect fits(seatpost([("diameter", "27.2"), ("length", "350"), ("clamp", "round")]), need)
  expect not fits(seatpost([("diameter", "27.2"), ("length", "300")]), need)
  expect not fits(seatpost([("diameter", "350"), ("length", "27.2")]), need)
  expect not fits(seatpost([("diameter", "27.2")]), need)
  expect not fits(Spec { ..need, kind: :stem }, need)
}

// The rule about a job's skill reads the same table as planning does, so this is a second copy.
test "each kind of part takes the skill of its trade" {
  (skill, kinds) = each(
    (Skill.wheels, "front_wheel rear_wheel tire tube"),
    (Skill.brakes, "front_brake rear_brake brake_lever brake_pads"),
    (
      Skill.drivetrain,
      "chain cassette crankset bottom_bracket front_derailleur rear_derailleur shifter",
    ),
    (Skill.steering, "fork headset stem handlebar"),
    (Skill.general, "grips pedals saddle seatpost"),
  )
  expect Kind.all.filter(kind => kind.skill == skill).map(kind => kind.name).join(" ") == kinds
}

expect Kind.all.all(kind => kind.skill is not (:inspection | :safety_check))
