fn names_in(input: Str) -> Text { parse(input).map(sensor => sensor.name).join(" ") }

test "reads sensors among comments, blank lines and Windows line ends" {
  expect parse("\u{feff}# Room 1\r\n\r\n  hood\t10  2 # fast\r\ndüse 30 4") == [
    Sensor { name: "hood", lifetime: 10, cost: 2 },
    Sensor { name: "düse", lifetime: 30, cost: 4 },
  ]
}

test "a comment ends at a lone carriage return" {
  expect names_in("hood 20 3 # fume hood\rduct 4 3 # main duct\r") == "duct hood"
}

type LineKind = sensor | noted_sensor | comment | blank

test "every line is read and counted, however it ends" (lines: List<(LineKind, u8)>) {
  ends: List<Text> = ["\n", "\r\n", "\r", "\u{85}", "\u{2028}", "\u{2029}"]
  var input = "", names = List<Text>()
  for i, (kind, end) in lines {
    input.add(match kind {
      :sensor => "s{i} 9 1"
      :noted_sensor => "s{i} 9 1 # was 8 1"
      :comment => "# s{i} 9 1"
      :blank => " "
    })

    input.add(ends[end % ends.size])
    if kind is :sensor | :noted_sensor { names.push("s{i}") }
  }

  expect names_in(input + "last 9 1") == (names + ["last"]).join(" ")
  expect parse(input + "last 9") fails :bad_line(number, :wrong_fields) and number == lines.size + 1
}

type Piece = word | space | tab | hash | form_feed | vertical_tab

// A terminal moves down a row at a form feed or a vertical tab.
test "a comment is refused just if a terminal shows some of it on a later row" (
  pieces: List<Piece>,
) {
  var comment = "#", row = 0, last_row_with_ink = 0
  for piece in pieces {
    comment.add(match piece {
      :word => "hood 10 2"
      :space => " "
      :tab => "\t"
      :hash => "#"
      :form_feed => "\u{c}"
      :vertical_tab => "\u{b}"
    })

    if piece is :form_feed | :vertical_tab { row += 1 }
    if piece is :word | :hash { last_row_with_ink = row }
  }

  for (before, names) in [("", "a z"), ("\u{c}", "a z"), ("b 9 1 ", "a b z")] {
    input = "a 9 1\r\n{before}{comment}\r\nz 9 1"
    if last_row_with_ink > 0 {
      expect parse(input) fails :bad_line(2, _)
    } else {
      expect names_in(input) == names
    }
  }
}

test "orders by lifetime, then by greater cost, then as given" {
  expect names_in("slow 30 9\nz 10 1\na 10 1\ncostly 10 2") == "costly z a slow"
}

test "a number is a whole count of ticks from 1 to 10^18" {
  expect parse("a {max_ticks} {max_ticks}")[0].cost == max_ticks

  number = each("0", "-1", "+1", "1.5", "1e3", "x", "{max_ticks + 1}", "99999999999999999999999")
  expect parse("a {number} 1") fails :bad_line(1, :bad_lifetime)
  expect parse("a 9 {number}") fails :bad_line(1, :bad_cost)
}

test "names the line that's wrong" {
  expect parse("a 9 1\n\nb 9") fails :bad_line(3, :wrong_fields)
  expect parse("a 9 1 1") fails :bad_line(1, :wrong_fields)
  expect parse("a 9 1\na 8 1") fails :bad_line(2, :repeated_name)
  expect parse("a\u{1b}[2J 9 1") fails :bad_line(1, :unprintable)
  expect parse(concat([[0xff], " 9 1"])) fails :bad_line(1, :not_utf8)
}

test "files that were joined can each begin with a byte-order mark" {
  expect names_in("\u{feff}hood 20 3\n\u{feff}duct 30 3\n\u{feff}# Room 2\n") == "hood duct"
  expect parse("hood 20 3\n\u{feff}hood 30 3") fails :bad_line(2, :repeated_name)
}

test "no name is blank in the report, or the same as another but for what can't be seen" {
  hidden = each("\u{feff}", "\u{200b}", "\u{200d}", "\u{2060}", "\u{ad}", "\u{fe0f}")
  space = each("", "\u{a0}", "\u{3000}")
  (start, end) = each(("", "düse"), ("dü", "se"), ("düse", ""), ("du\u{308}", "se"))
  twin = "{start}{hidden}{end}{space}"
  expect parse("düse 9 1\n{twin} 8 1") fails :bad_line(2, :repeated_name)
  expect parse("{twin} 9 1\ndüse 8 1") fails :bad_line(2, :repeated_name)
  expect parse(" {hidden}{space} 9 1") fails :bad_line(1, :unprintable)
}

test "names that look different are kept as they were written" {
  names: List<Text> = ["düse", "duse", "Düse", "du\u{308}sen", "温度", "ab\u{200c}c", "a\u{a0}bc"]
  expect names_in(names.map(name => "{name} 9 1").join("\n")) == names.join(" ")
}

expect parse("") fails :no_sensors
expect parse("# only a comment\n") fails :no_sensors
