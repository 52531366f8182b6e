test "a drawing gives cells, chambers and the start" {
  scene = parse("// A comment\r\n~@~~\r\n\r\n  s.=#  // Another\r\nm.ms\r\n")
  expect scene.cells.width == 4 and scene.cells.height == 3
  expect scene.cells.items[4..] == [:sand, :sand, :mud, :stone, :mud, :sand, :mud, :sand]
  expect scene.start == Spot { x: 1, y: 0 }
  expect scene.chambers
    == [[Spot { x: 0, y: 1 }, Spot { x: 0, y: 2 }], [Spot { x: 2, y: 2 }, Spot { x: 3, y: 2 }]]
}

test "marks that only meet at a corner are two chambers" {
  expect parse("@~\ns.\n.s").chambers.size == 2
}

test "each mistake is reported with its line" {
  expect parse("// Nothing\n") fails Mistake { line: none, problem: :no_drawing }
  expect parse("@~\n\n.é") fails Mistake { line: 3, problem: :unknown_symbol }
  expect parse("@~\n...") fails Mistake { line: 2, problem: :uneven_row }
  expect parse("@.\n..") fails Mistake { line: 1, problem: :solid_top }
  expect parse("~~\n..") fails Mistake { line: none, problem: :no_shrimp }
  expect parse("@~\n~@") fails Mistake { line: 2, problem: :second_shrimp }
  expect parse("~~\n=~\n@~") fails Mistake { line: 3, problem: :buried_shrimp }
}

test "a script line gives a predator's visit" {
  expect parse("predator grouper at 1:02:03 for 0:40 from right\n@").visits
    == [Visit { predator: :grouper, arrives: 3723, stays: 40, is_from_left: false }]
}

fn problem_with(visit: Str) -> Problem? {
  _ = parse("@\npredator {visit}") catch mistake { return mistake.problem }
  none
}

expect problem_with("shark at 90:00 for 23:59:59 from left") is none
expect problem_with("shark at 1:00") == :bad_visit
expect problem_with("shark at 1:00 for 0:40 from above") == :bad_visit
expect problem_with("cat at 1:00 for 0:40 from left") == :bad_predator
expect problem_with("shark at 1:00 for 0:00 from left") == :brief_visit

test "a time that isn't on a clock is refused" {
  time =
    each("60", "1:60", "1:5", "-1:00", ":00", "24:00:00", "0:00:00:01", "9999999999999999999:00")
  expect problem_with("shark at {time} for 0:40 from left") == :bad_time
}

test "a scene may have a title, and names for its chambers" {
  scene = parse("chamber 2  Dad's den // Right\n@~~\nm=m\n\ttitle\tLife, at 9:00 - go. Go! \r\n")
  expect scene.title == "Life, at 9:00 - go. Go!"
  expect scene.names == Map.of_pairs([(1, "Dad's den")])
  expect parse("@~~\nm=m").title is none and parse("@~~\nm=m").names.is_empty()
}

// The lines go under a drawing of two chambers, and any mistake has to be on the last of them.
fn problem_in(lines: Str) -> Problem? {
  _ = parse("@~~\nm=m\n{lines}") catch mistake {
    expect mistake.line == 2 + lines.lines().size
    return mistake.problem
  }

  none
}

test "a title has 1 to 40 characters, and a name 1 to 20" {
  size = each(0..=41)
  expect problem_in("title {"a".repeat(size)}") == if size is 1..=40 { none } else { :bad_title }
  expect problem_in("chamber 1 {"a".repeat(size)}") == if size is 1..=20 { none } else { :bad_name }
}

test "a title and a name only have the characters that are listed" {
  listed = "ABCDEFGHIJKLMNOPQRSTUVWXYZabcdefghijklmnopqrstuvwxyz0123456789 .,:!-'"
  for code in 0..=255 {
    letter = "{Char(u8(code))}"
    if letter == "\n" { continue }
    is_listed = listed.contains(letter)
    expect problem_in("title a{letter}z") == if is_listed { none } else { :bad_title }
    expect problem_in("chamber 1 a{letter}z") == if is_listed { none } else { :bad_name }
  }
}

expect problem_in("title One\ntitle One") == :second_title
expect problem_in("chamber 1 Den\nchamber 2 Den") is none
expect problem_in("chamber 1 Den\nchamber 01 Hall") == :second_name
expect problem_in("chamber {each(0, 3)} Den") == :unknown_chamber

expect problem_in("chamber {each("", "Den", "-1 Den", "1Den", "99999999999999999999 Den")}")
  == :bad_chamber

expect problem_in(each("titleDen", "Title Den", "chamber1 Den")) == :unknown_symbol

const sample =
  "title A\nchamber 1 B\npredator shark at 1:00 for 0:40 from left\n// A tank\n~~@~\n.s.#\n=mm=\n"

test "a damaged scene is read or refused, without a panic" (position: u8, byte: u8?) {
  var bytes = copy sample.bytes
  index = Int(position) % bytes.size
  if byte is some(other) { bytes[index] = other } else { bytes.truncate(index) }
  scene = parse(bytes.utf8_lossy()) catch _ { return }
  expect scene.cells.at(scene.start) == :water
}
