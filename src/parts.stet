// What a part is, and how volunteers describe one.
import error
import unicode
import server/store

pub type Skill = inspection | wheels | brakes | drivetrain | steering | general | safety_check

// `skill` is what it takes to remove or fit one.
pub table Kind     | skill: Skill {
  front_wheel      | :wheels
  rear_wheel       | :wheels
  tire             | :wheels
  tube             | :wheels
  front_brake      | :brakes
  rear_brake       | :brakes
  brake_lever      | :brakes
  brake_pads       | :brakes
  chain            | :drivetrain
  cassette         | :drivetrain
  crankset         | :drivetrain
  bottom_bracket   | :drivetrain
  front_derailleur | :drivetrain
  rear_derailleur  | :drivetrain
  shifter          | :drivetrain
  fork             | :steering
  headset          | :steering
  stem             | :steering
  handlebar        | :steering
  grips            | :general
  pedals           | :general
  saddle           | :general
  seatpost         | :general
}

// What a new part costs, in cents.
pub type Price = Int where 0 <= it <= 1_000_000

pub type Condition = good | worn_out | seized | cracked | missing

// What can turn out to be wrong with a part that was thought to be good.
pub table Fault | condition: Condition {
  worn_out      | :worn_out
  seized        | :seized
  cracked       | :cracked
  missing       | :missing
}

// One fitting size, such as a diameter of 27.2. Both halves are name keys, and a number has its
// shortest spelling, so they can be compared as text.
pub data Measure { name: Text, value: Text }

pub Measure is store.Row {
  version = 2
  fn upgrade(take old: MeasureV1) -> Measure {
    Measure { name: old.name, value: shortest_spelling(old.value) }
  }
}

// Earlier releases saved a number as it was typed.
data MeasureV1 { name: Text, value: Text }
pub MeasureV1 is store.Row

// Turns "027.20 mm" into "27.2", and leaves what isn't a number as it is. It works on the digits,
// since a float would round a long number.
fn shortest_spelling(key: Str) -> Text {
  number = key.strip_suffix(" mm") else key.trim_suffix("mm")
  (before_point, after_point) = number.cut('.')
  var whole = before_point, fraction = after_point else "0"
  if not is_digits(whole) or not is_digits(fraction) { return key }

  while whole != "0" and whole.strip_prefix("0") is some(rest) { whole = rest }
  while fraction.strip_suffix("0") is some(rest) { fraction = rest }
  if fraction.is_empty() { whole } else { "{whole}.{fraction}" }
}

fn is_digits(text: Str) -> Bool { not text.is_empty() and text.bytes.all(c => c.is_digit()) }

// What decides where a part can go. The sizes are in order of name, and no name comes twice.
pub data Spec { kind: Kind, sizes: List<Measure> }

pub type SizeText = Text where 1 <= it.size <= 40, "must have 1 to 40 bytes"
pub type TypedSizes = Map<Text, SizeText> where it.size <= 6, "may have at most 6 sizes"

// Case and surrounding spaces don't count, since two volunteers seldom type alike.
pub fn read_spec(kind: Kind, typed: TypedSizes) -> Spec {
  var sizes = List<Measure>()
  for name, value in typed {
    size = Measure {
      name: unicode.name_key(name),
      value: shortest_spelling(unicode.name_key(value)),
    }

    error.check(name.size <= 40, "A size's name may have at most 40 bytes.", "bad_size")
    error.check(size.name != "" and size.value != "", "A size can't be blank.", "bad_size")
    error.check(sizes.all(other => other.name != size.name), "A size is given twice.", "bad_size")
    sizes.push(size)
  }

  sizes.sort_by(size => size.name[..])
  Spec { kind, sizes }
}

// Whether `part` can go where `need` is. A size that wasn't measured on the part doesn't match.
pub fn fits(part: Spec, need: Spec) -> Bool {
  claim result
    == (part.kind == need.kind and every wanted in need.sizes {
      any size in part.sizes { size.name == wanted.name and size.value == wanted.value }
    })

  part.kind == need.kind and need.sizes.all(wanted => part.sizes.has(wanted))
}
