// The list of sensors, and the order of urgency that every schedule follows.
import unicode

// Any two times or durations add up to an Int.
pub const max_ticks = 1_000_000_000_000_000_000

// A point in time. Tick t is the unit of work between the times t and t + 1.
pub type Time = Int where 0 <= it <= max_ticks

// A length of time.
pub type Ticks = Int where 1 <= it <= max_ticks

// A sample may be used for `lifetime` ticks, and an update takes `cost` ticks of processor time.
pub data Sensor { name: Text, lifetime: Ticks, cost: Ticks }

// A sensor's position in the list that `parse` returns. Rank 0 is the most urgent.
pub type Rank = Size

pub table Mistake | message: Str {
  not_utf8        | "the line isn't UTF-8"
  wrong_fields    | "expected a name, a lifetime and a cost"
  unprintable     | "the name has a character that can't be printed"
  repeated_name   | "an earlier sensor has the same name"
  bad_lifetime    | "the lifetime must be a whole number of ticks from 1 to 10^18"
  bad_cost        | "the cost must be a whole number of ticks from 1 to 10^18"
  split_comment   | "the comment goes on after a form feed or a vertical tab"
}

pub type InputError = no_sensors | bad_line(Int, Mistake)

pub type Sensors = List<Sensor> where it.size > 0

// Reads lines of the form `NAME LIFETIME COST`, and returns the sensors with the most urgent first.
pub fn parse(input: [u8]) -> Sensors {
  var sensors = List<Sensor>(), names = Set<Text>(), line_number = 0
  for line in with_plain_line_ends(input).split('\n') {
    line_number += 1

    // Any line may have been the first of its file, and so have a byte-order mark.
    (content, comment) = (line.strip_prefix("\u{feff}") else line).cut('#')
    if comment is some(text) and is_split(text) {
      fail InputError.bad_line(line_number, :split_comment)
    }

    if content.trim().is_empty() { continue }

    sensor = parse_sensor(content) catch mistake { fail InputError.bad_line(line_number, mistake) }
    if not names.add(as_seen(sensor.name)) { fail InputError.bad_line(line_number, :repeated_name) }
    sensors.push(sensor)
  }

  Sensors.of(by_urgency(sensors)) else fail InputError.no_sensors
}

// A comment stops at any kind of line end, or it would hide the sensors after it.
fn with_plain_line_ends(input: [u8]) -> List<u8> {
  var plain = input.replace("\r\n", "\n")
  for end in ["\r", "\u{85}", "\u{2028}", "\u{2029}"] { plain = plain.replace(end, "\n") }
  plain
}

const row_breaks = ascii_set("\u{b}\u{c}")
const white_space = ascii_set(" \t\u{b}\u{c}")

// Whether a terminal would show some of the comment on a later row, where it could pass for a
// sensor.
fn is_split(comment: [u8]) -> Bool {
  comment.find_in(row_breaks) is some(at) and comment.skip(at, white_space) < comment.size
}

// A shorter lifetime is more urgent. Among equals, the costlier update has less room to move, so it
// comes first. Any tie that's left keeps its order.
pub fn by_urgency(sensors: [Sensor]) -> List<Sensor> {
  claim is_permutation(result, sensors) and is_ranked(result)

  sensors.sorted_by(sensor => (sensor.lifetime, -sensor.cost))
}

pub fn is_ranked(sensors: [Sensor]) -> Bool {
  claim result == every j in 0..sensors.size {
    every i in 0..j { sensors[i].lifetime <= sensors[j].lifetime }
  }

  for i in 1..sensors.size {
    if sensors[i - 1].lifetime > sensors[i].lifetime { return false }
  }

  true
}

fn parse_sensor(line: [u8]) -> Sensor {
  text = line.utf8() else fail Mistake.not_utf8
  [name, lifetime, cost] = text.words().list() else fail Mistake.wrong_fields
  if name.char_list().any(char => char.is_unsafe_to_print()) { fail Mistake.unprintable }
  if as_seen(name).is_empty() { fail Mistake.unprintable }

  Sensor {
    name,
    lifetime: parse_ticks(lifetime) else fail Mistake.bad_lifetime,
    cost: parse_ticks(cost) else fail Mistake.bad_cost,
  }
}

// What a reader sees of a name. Unlike `unicode.name_key`, this keeps "P1" and "p1" apart.
fn as_seen(name: Str) -> Text {
  var visible = ""
  for char in name.chars {
    if not unicode.is_default_ignorable(char) { visible.push_char(char) }
  }

  unicode.nfc(unicode.trim(visible))
}

fn parse_ticks(word: Str) -> Ticks? { Ticks.of(try word.parse_digits(10)) }

pub fn longest_lifetime(sensors: Sensors) -> Ticks {
  sensors.map(sensor => sensor.lifetime).max() else panic("there's always a sensor")
}

pub fn greatest_cost(sensors: Sensors) -> Ticks {
  sensors.map(sensor => sensor.cost).max() else panic("there's always a sensor")
}

// The updates per tick if each took no time. Real schedules have up to about twice as many.
pub fn update_rate(sensors: [Sensor]) -> F64 {
  var rate = 0.0
  for sensor in sensors { rate += 1.0 / F64(sensor.lifetime) }
  rate
}
