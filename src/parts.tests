fn seatpost(sizes: [(Text, SizeText)]) -> Spec { read_spec(:seatpost, Map.of_pairs(sizes)) }

test "sizes are the same whatever their order, case and spacing" {
  expect seatpost([("Length", "350 "), (" clamp", "Round")])
    == seatpost([("clamp", "round"), ("length", "350")])
}

test "a size that's blank, too long or given twice is refused" {
  expect seatpost([(" ", "1")]) fails error.Error { status: 400, .. }
  expect seatpost([("length", " ")]) fails error.Error { status: 400, .. }
  expect seatpost([("x".repeat(41), "1")]) fails error.Error { status: 400, .. }
  expect seatpost([("length", "1"), ("Length", "2")]) fails error.Error { status: 400, .. }
}
