import ./seconds { Seconds }
import ./spellings { Spelling }

fn message_for(source: Str) -> Text {
  _ = parse(source) catch e { return e.message }
  "it's valid"
}

test "a piece is a pattern, or a path for each level" {
  plan =
    parse(`{"levels": ["lo", "hi"], "pieces": ["1/{level}/{level}.m3u8", {"hi": "job-7.m3u8"}]}`)
  expect plan.pieces[0].path_for("lo") == "1/lo/lo.m3u8"
  expect plan.pieces[1].path_for("hi") == "job-7.m3u8"
  expect plan.pieces[1].path_for("lo") is none
}

test "a mistake in the plan is named" {
  expect message_for(`{"levels": [], "pieces": ["a"]}`) == `"levels": can't be empty`
  expect message_for(`{"levels": ["lo"], "pieces": []}`) == `"pieces": can't be empty`
  expect message_for(`{"levels": ["../lo"], "pieces": ["a"]}`).contains("has to be letters")
  expect message_for(`{"levels": ["lo", "LO"], "pieces": ["a"]}`) == "level LO is listed twice"
  expect message_for(`{"levels": ["lo"], "pieces": ["a"], "brakes": []}`)
    == "line 1: the name at column 37 isn't allowed here"
  expect message_for(`{"levels": ["lo"], "pieces": [{"hi": "a"}]}`)
    == "piece 1 names hi, which isn't a level"
  expect message_for(`{"levels": ["lo", "hi"], "pieces": ["a"]}`)
    == `piece 1 needs {level} in its path, or a path for each level`
}

test "the tolerance is exact, and can't be negative" {
  start = `{"levels": ["lo"], "pieces": ["a"]`
  expect parse(start + "}").tolerance.time == 0.1
  expect parse(start + `, "tolerance": 0.033}`).tolerance.time == 0.033
  expect message_for(start + `, "tolerance": -1}`).starts_with(`"tolerance": `)
}

test "a break has a time and playlists, which are checked like a piece's" {
  start = `{"levels": ["lo"], "pieces": ["a"], "breaks": `
  expect parse(start + `[{"at": 600.6, "playlists": "ad"}]}`).breaks
    == [Break { at: Rounded { time: 600.6 }, playlists: :pattern("ad") }]
  expect message_for(start + `[{"at": 1, "playlists": {"hi": "ad"}}]}`)
    == "break 1 names hi, which isn't a level"
}

// A plan of two pieces and one break. Each argument has more members, with a comma after each.
fn with_members(of_plan: Str, of_break: Str) -> Text {
  start = `"levels": ["lo"], "pieces": ["a", "b"], "breaks": [{`
  "\{" + of_plan + start + of_break + `"playlists": "ad"}]}`
}

test "each side of a window is the break's, or else the plan's, or else the tolerance" {
  (of_plan, of_break, early, late) = each(
    ("", "", 1, 1),
    (`"early": 2,`, "", 2, 1),
    (`"late": 3,`, "", 1, 3),
    (`"early": 2, "late": 3,`, `"early": 0,`, 0, 3),
    (`"early": 2, "late": 3,`, `"late": 0,`, 2, 0),
    ("", `"late": 5,`, 1, 5),
  )
  plan = parse(with_members(of_plan + `"tolerance": 1,`, of_break + `"at": 9,`))
  expect plan.requests()[0].position
    == :at(Window { wanted: 9, early: Seconds(early), late: Seconds(late) })
}

test "a break has either a time or a piece, and only a time has a window" {
  expect message_for(with_members("", each("", `"at": 0, "after": 0,`, `"late": 1,`)))
    == `"breaks[0]": must have exactly one of "at" and "after"`
  side = each(`"early": 0,`, `"late": 0,`)
  expect message_for(with_members("", side + `"after": 1,`))
    == `"breaks[0]": can't have "early" or "late" with "after"`
  expect parse(with_members(side, `"after": 1,`)).requests()[0].position == :after(1)
}

test "`after` is any whole number from 0 to the number of pieces" {
  (written, count) = each(("0", 0), ("-0.0", 0), ("1", 1), ("2", 2), ("2.0", 2), ("20E-1", 2))
  expect parse(with_members("", "\"after\": {written},")).requests()[0].position == :after(count)
}

test "any other `after` is refused, with its place" {
  value = each(
    "3",
    "-1",
    "1.5",
    "1.0000000000000000000001",
    "1e-99",
    "1e99",
    `"1"`,
    "null",
    "true",
    "[1]",
  )
  expect message_for(with_members("", "\"after\": {value},"))
    == `"breaks[0].after": must be a whole number from 0 to the number of pieces`
}

test "a break is required only if it says true, and can't say anything else but false" {
  (member, is_required) =
    each(("", false), (`"required": false,`, false), (`"required": true,`, true))
  expect parse(with_members("", member + `"at": 0,`)).requests()[0].is_required == is_required
  for value in ["null", "1", "0", `"true"`] {
    expect message_for(with_members("", "\"at\": 0, \"required\": {value},"))
      .starts_with(`"breaks[0].required": `)
  }
}

fn with_times(at: Str, tolerance: Str) -> Text {
  start = `{"levels": ["lo"], "pieces": ["a"], "breaks": [{"playlists": "ad", "at": `
  start + at + `}], "tolerance": ` + tolerance + "}"
}

test "a time may have any number of digits, and any exponent" {
  zeros = "0".repeat(5000)
  (written, expected) = each(
    ("0.{"9".repeat(5000)}", "1"),
    ("1.0000000004{"9".repeat(5000)}", "1"),
    ("0.{zeros}25e5001", "2.5"),
    ("25{zeros}e-5001", "2.5"),
    ("9e-1{zeros}", "0"),
    ("0e1{zeros}", "0"),
  )
  expect seconds.show(parse(with_times("0", written)).tolerance.time) == expected
}

test "a time that's too large to count in nanoseconds is out of range" {
  huge = each("1e10", "1e999", "1e{"9".repeat(30)}", "9".repeat(30), "9223372036.8547758075")
  expect message_for(with_times("0", each("", "-") + huge))
    == `"tolerance": must be 0 to 1000000000`
}

test "a time that isn't a number is refused, with its place" {
  value = each("null", "true", "[1]", `{}`, `""`, `"six"`, `"NaN"`, `"+1"`, `".5"`, `"01"`, `" 1"`)
  expect message_for(with_times(value, "0")) == `"breaks[0].at": must be a number`
  expect message_for(with_times("0", value)) == `"tolerance": must be a number`
}

const max_nanoseconds = 1_000_000_000_000_000_000

type Nanoseconds = Int where 0 <= it <= max_nanoseconds

test "a time is read to the nearest nanosecond, however it's written" (
  drawn: Nanoseconds,
  spelling: Spelling,
) {
  for nanoseconds in [drawn, max_nanoseconds - drawn, 0, 1, max_nanoseconds] {
    written = spelling.of(nanoseconds)
    plan = parse(with_times(written, written))
    expect plan.breaks[0].at?.time.units == nanoseconds
    expect plan.tolerance.time.units == nanoseconds
  }
}

test "a time that rounds to outside the range is refused, with its place" (
  excess: Nanoseconds,
  spelling: Spelling,
) {
  for nanoseconds in [-1, -1 - excess, max_nanoseconds + 1, max_nanoseconds + 1 + excess] {
    written = spelling.of(nanoseconds)
    expect message_for(with_times(written, "0")) == `"breaks[0].at": must be 0 to 1000000000`
    expect message_for(with_times("0", written)) == `"tolerance": must be 0 to 1000000000`
  }
}

test "a window's sides are rounded as other times are" (drawn: Nanoseconds, spelling: Spelling) {
  (early, late) = (drawn, max_nanoseconds - drawn)
  sides = "\"early\": {spelling.of(early)}, \"late\": {spelling.of(late)},"
  for source in [with_members(sides, `"at": 0,`), with_members("", sides + `"at": 0,`)] {
    :at(window) = parse(source).requests()[0].position else panic("it has a time")
    expect (window.early.units, window.late.units) == (early, late)
  }
}

test "a window's sides are limited as other times are" {
  name = each("early", "late")
  (value, problem) = each(
    ("-0.0000000005", "must be 0 to 1000000000"),
    ("1000000000.0000000005", "must be 0 to 1000000000"),
    ("null", "must be a number"),
    ("true", "must be a number"),
  )
  member = "\"{name}\": {value},"
  expect message_for(with_members(member, `"at": 0,`)) == "\"{name}\": {problem}"
  expect message_for(with_members("", member + `"at": 0,`)) == "\"breaks[0].{name}\": {problem}"
}

test "the spacing is 0 by default, and is rounded and limited as other times are" (
  drawn: Nanoseconds,
  spelling: Spelling,
) {
  expect parse(with_members("", `"at": 0,`)).spacing.time == 0
  expect parse(with_members("\"spacing\": {spelling.of(drawn)},", `"at": 0,`)).spacing.time.units
    == drawn
  for nanoseconds in [-1, max_nanoseconds + 1] {
    expect message_for(with_members("\"spacing\": {spelling.of(nanoseconds)},", `"at": 0,`))
      == `"spacing": must be 0 to 1000000000`
  }
}

test "a break may last its slot, rounded as other times are, plus the tolerance" (
  slot: Nanoseconds,
  tolerance: Nanoseconds,
  spelling: Spelling,
) {
  (of_plan, position) =
    ("\"tolerance\": {spelling.of(tolerance)},", each(`"at": 0,`, `"after": 1,`))
  request = parse(with_members(of_plan, "\"slot\": {spelling.of(slot)}, {position}")).requests()[0]
  expect request.max_length?.units == slot + tolerance
  expect parse(with_members(of_plan, position)).requests()[0].max_length is none
}

test "a slot is limited as other times are" {
  (value, problem) = each(
    ("-1", "must be 0 to 1000000000"),
    ("-0.0000000005", "must be 0 to 1000000000"),
    ("1000000000.0000000005", "must be 0 to 1000000000"),
    ("null", "must be a number"),
    (`"six"`, "must be a number"),
  )
  expect message_for(with_members("", "\"at\": 0, \"slot\": {value},"))
    == "\"breaks[0].slot\": {problem}"
}
