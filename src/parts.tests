import server/scenarios
import ./helpers { arrive, crew, inspected_bike, log_in, order_on, stocked, with_server }
import ./main

fn seatpost(sizes: [(Text, SizeText)]) -> Spec { read_spec(:seatpost, Map.of_pairs(sizes)) }

test "sizes are the same whatever their order, case and spacing" {
  expect seatpost([("Length", "350 "), (" clamp", "Round")])
    == seatpost([("clamp", "round"), ("length", "350")])
}

test "a size that's blank, too long or given twice is refused" {
  expect seatpost([(" ", "1")]) fails error.Error { status: 400, .. }
  expect seatpost([("length", " ")]) fails error.Error { status: 400, .. }
  expect seatpost([("x".repeat(41), "1")]) fails error.Error { status: 400, .. }
  expect seatpost([("length", "1"), ("Length", "2")]) fails error.Error { status: 400, .. }
}

test "a part fits only if it has every size that the bike needs" {
  need = seatpost([("diameter", "27.2"), ("length", "350")])
  expect fits(need, need)
  expect fits(seatpost([("diameter", "27.2"), ("length", "350"), ("clamp", "round")]), need)
  expect not fits(seatpost([("diameter", "27.2"), ("length", "300")]), need)
  expect not fits(seatpost([("diameter", "350"), ("length", "27.2")]), need)
  expect not fits(seatpost([("diameter", "27.2")]), need)
  expect not fits(Spec { ..need, kind: :stem }, need)
}

// The rule about a job's skill reads the same table as planning does, so this is a second copy.
test "each kind of part takes the skill of its trade" {
  (skill, kinds) = each(
    (Skill.wheels, "front_wheel rear_wheel tire tube"),
    (Skill.brakes, "front_brake rear_brake brake_lever brake_pads"),
    (
      Skill.drivetrain,
      "chain cassette crankset bottom_bracket front_derailleur rear_derailleur shifter",
    ),
    (Skill.steering, "fork headset stem handlebar"),
    (Skill.general, "grips pedals saddle seatpost"),
  )
  expect Kind.all.filter(kind => kind.skill == skill).map(kind => kind.name).join(" ") == kinds
}

expect Kind.all.all(kind => kind.skill is not (:inspection | :safety_check))

fn match_each_other(a: Str, b: Str) -> Bool {
  fits(seatpost([("diameter", SizeText(a))]), seatpost([("diameter", SizeText(b))]))
}

test "a number matches in any of its spellings" {
  expect match_each_other(each("26", "26.0", "026mm"), each("26", "26.0", "026mm"))
}

test "other numbers don't match, and nor do fractions, commas or other units" {
  (a, b) = each(
    ("26", "260"),
    ("2.10", "2.01"),
    ("27.2", "27,2"),
    ("1.75", "1 3/4"),
    ("26", "26in"),
    ("26", "２６"),
    ("1", "1.00000000000000000001"),
  )
  expect not match_each_other(a, b) and not match_each_other(b, a)
}

type Meaning = millionths(Int) | words(Text)

// What a short size means, by arithmetic, where the code only trims text.
fn meaning_of(typed: Str) -> Meaning {
  text = typed.trim().lower_ascii()
  var value = 0, place: Int? = none, has_digit = false
  for at, c in text.bytes {
    if c.to_digit(10) is some(digit) {
      place = place.map(last => last / 10)
      value = if place is some(unit) {
        value + digit * unit
      } else {
        value * 10 + digit * 1_000_000
      }

      has_digit = true
    } else if has_digit and c == '.' and place is none {
      place = 1_000_000
      has_digit = false
    } else if text[at..] is ("mm" | " mm") {
      break
    } else {
      return :words(text)
    }
  }

  if has_digit { :millionths(value) } else { :words(text) }
}

test "two sizes match just if they mean the same" {
  pieces: List<Str> = ["0", "1", "9", ".", " ", "m", "Mm", ",", "-"]
  var texts: List<Text> = [""], first_of = Map<Meaning, Spec>()
  for _ in 0..5 {
    texts = texts.flat_map(text => pieces.map(piece => text + piece))
    for text in texts.filter(text => not text.is_blank()) {
      part = seatpost([("diameter", SizeText(text))])
      expect fits(part, first_of.get_or_insert(meaning_of(text), part))
    }
  }

  expect Set.of(first_of.values()).size == first_of.size
}

test "a loose or ordered part is used however its size was typed" with scenarios {
  with_server(() => {
    (cora, ann, _) = crew()
    loose = stocked(ann, "seatpost diameter=27.20")
    red = inspected_bike(ann, "Red", ["seatpost diameter=27.2 missing"])
    _ = inspected_bike(ann, "Wreck", ["seatpost diameter=27.2 good"], frame_is_sound: false)
    expect cora.get("/proposals").int_at("proposals.size") == 0
    expect ann.get("/bikes/{red}").text_at("jobs.0.part.id") == loose

    bought = arrive(ann, order_on(cora, red, "seatpost"), `{"diameter":"27.2 MM"}`).text_at("id")
    expect ann.get("/orders").text_at("orders.0.part.id") == bought
    expect ann.get("/bikes/{red}").text_at("jobs.0.part.id") == bought
  })
}

// A release that compared sizes as text saved this. The bins have a "27.20" seatpost and a "26.0"
// tire. Red needs a "27.2" seatpost, which a wreck has. Blue needs a "026mm" tire, and has been
// promised an approved donor's.
const old_files: [(Str, [u8])] = embed "../test/data/sizes_as_text/"

test "the sizes that an earlier release saved match as numbers too" with scenarios {
  settings: List<Text> = ["DATA=.", "COORDINATOR_NAME=dora", "COORDINATOR_PASSWORD=dora password"]
  scenarios.run(main.main, settings: settings, files: old_files, () => {
    dora = log_in("dora")
    expect dora.get("/proposals").int_at("proposals.size") == 0
    jobs = dora.get("/jobs?all=true")
    shown = List.filled_by(jobs.int_at("jobs.size"), at => {
      "{jobs.text_at("jobs.{at}.task")} on {jobs.text_at("jobs.{at}.bike.label")}"
    })

    expect shown == ["fitting on Red", "fitting on Blue"]
  })
}
