const own_line = "own Osprey: east 1, north -2, heading 045, course 060.5, speed 12\n"
const motion = "heading 1, course 2, speed 3"

test "a scene is read, with either kind of position" {
  situation = parse("""
    # A comment
    title In a tideway

    {own_line}
    target Queen Mary 2: speed 0,course 360,  heading\t270, north 1.5, east -0.25
    target Pilot: No. 1: bearing 090, range 2.5, {motion}
    """)

  expect situation.title == "In a tideway"
  expect situation.own
    == Vessel { name: "Osprey", east: 1.0, north: -2.0, heading: 450, course: 605, speed: 12.0 }
  expect situation.targets == [
    Vessel { name: "Queen Mary 2", east: -0.25, north: 1.5, heading: 2700, course: 0, speed: 0.0 },
    Vessel { name: "Pilot: No. 1", east: 3.5, north: -2.0, heading: 10, course: 20, speed: 3.0 },
  ]
}

expect parse("\u{feff}{own_line.replace("\n", "\r\n")}") == parse(own_line)

test "a line ends wherever Unicode says that it must" {
  end = each("\n", "\r\n", "\r", "\u{b}", "\u{c}", "\u{85}", "\u{2028}", "\u{2029}")
  start = "{own_line}{each("# A comment", "title A title")}{end}"
  expect parse("{start}target A: east 3, north 3, {motion}{end}").targets.size == 1
  expect parse("{start}{end}ship") fails Mistake.at(4, :unknown_line)

  lines = "title A title\n# A comment\n{own_line}target A: east 3, north 3, {motion}\n"
  expect parse(lines.replace("\n", end)) == parse(lines)
}

test "a word processor's line separator doesn't hide a target in a comment" {
  text = "{own_line}# A comment\u{2028}target A: east 3, north 3, {motion}"
  expect parse(text).targets.size == 1
}

fn complaint(text: Str) -> Text {
  _ = parse(text) catch mistake { return mistake.message() }
  "it was accepted"
}

expect complaint("# nothing") == "the scene has no own ship"
expect complaint("\nship A") == "line 2: a line has to start with title, own, target or #"

expect complaint("{own_line}target A: east 0, north 0, heading 0, course 0")
  == "line 2: speed is missing"

expect parse("title a\ntitle b") fails Mistake.at(2, :second_title)
expect parse("{own_line}{own_line}") fails Mistake.at(2, :second_own_ship)
expect parse("target A: east 1, north 1, {motion}") fails Mistake.at(1, :target_before_own_ship)
expect parse("own A: bearing 1, range 1, {motion}") fails Mistake.at(1, :own_ship_by_bearing)
expect parse(each("own", "own : east 1", "own A east 1")) fails Mistake.at(1, :no_name)

fn problem_with(fields: Str) -> Problem? {
  _ = parse("{own_line}target A: {fields}") catch Mistake.at(_, problem) { return problem }
  none
}

expect problem_with("east 1,5, north 1, {motion}") == :unknown_field("5")
expect problem_with("east 1, east 1, north 1, {motion}") == :repeated(:east)
expect problem_with("bearing 10, {motion}") == :missing(:range)
expect problem_with("east 1, north 1, heading 1, speed 1") == :missing(:course)
expect problem_with("east 1 north 1, {motion}") == :bad_value(:east)

expect problem_with("east {each("NaN", "inf", "10801", "")}, north 1, {motion}")
  == :bad_value(:east)

expect problem_with("bearing 112.55, range 1, {motion}") == :bad_value(:bearing)
expect problem_with("bearing 10, range -1, {motion}") == :bad_value(:range)
expect problem_with("east 1, north 1, heading 361, course 0, speed 1") == :bad_value(:heading)
expect problem_with("east 1, north 1, heading 0, course 0, speed -1") == :bad_value(:speed)
expect problem_with("east 1, bearing 10, range 1, {motion}") == :two_positions
expect problem_with("bearing 90, range 10800, {motion}") == :off_the_chart
expect problem_with("east 1, north -2, {motion}") == :on_top_of_own_ship
expect problem_with("bearing 10, range 0.0005, {motion}") == :on_top_of_own_ship
expect problem_with("bearing 10, range 0.0006, {motion}") is none

test "a second vessel or a comment on a line isn't taken for part of a name" {
  first = each("A: east 5, north 5, {motion}", "A east 5, north 5, {motion}", "A: range 5")
  line = "target {first} {each("target B", "# was")}: east 3, north 3, {motion}"
  expect parse("{own_line}{line}") fails Mistake.at(2, :field_in_name)
}

test "a title doesn't swallow a target that's on its line" {
  line = "title Lesson 3 target A: east 3, north 3, {motion}"
  expect parse("{own_line}{line}") fails Mistake.at(2, :vessel_in_title)
}

test "a name doesn't swallow a target whose fields are miswritten" {
  first = "target A: Bearing 10, Range 2, Heading 1, Course 2, Speed 3"
  line = "{first} target B: east 3, north 3, {motion}"
  expect parse("{own_line}{line}") fails Mistake.at(2, :field_in_name)
}

test "a vessel's line that runs into another is refused, even if it's miswritten" (vessel: Vessel) {
  set_time_limit(120s)
  line = line_for("target", Vessel { ..vessel, name: "A" }).trim()
  by_bearing = "target A: bearing 010, range .5, {motion}"
  spellings = [line, by_bearing].flat_map(text => [
    Text(text),
    text.upper_ascii().replace("TARGET", "target"),
    text.replace(",", ""),
    text.replace(",", "").replace(":", ""),
    text.replace(",", "°,"),
    text.replace(", ", ";").replace(": ", " - "),
    "target {text.trim_prefix("target ").replace(" ", "\u{a0}")}",
    "target {text.trim_prefix("target ").replace(" ", "=")}",
  ])
  for spelling in spellings {
    for gap in ["", " ", "\t", ", "] {
      for joined in [
        "title Lesson 3{gap}{spelling}",
        "{spelling}{gap}title Lesson 3",
        "{spelling}{gap}{by_bearing}",
        "{by_bearing}{gap}{spelling}",
      ] {
        expect parse("{own_line}{joined}") fails Mistake.at(2, _)
      }
    }
  }
}

test "a title may have punctuation, numbers and the words for fields" {
  title = each(
    "Lesson 3: bearing 112.5 and the doubtful band",
    "Own ship in a stream: heading 030, course 044, speed 10",
    "A target to the east: bearing 100, range 2, heading 300, speed 9",
    "North, east, bearing, range, heading, course and speed, part 2",
  )
  expect parse("title {title}\n{own_line}").title == title
}

test "a vessel's line may be commented out" {
  expect parse("{own_line}# target A: east 3, north 3, {motion}") == parse(own_line)
}

test "a name may have punctuation, numbers and the words for fields" {
  name = each("Pilot: No. 1", "Ferry, heading north", "range 2", "Tug, tow 2", "A: North 1")
  expect parse("own {name}: east 0, north 0, {motion}").own.name == name
}

expect problem_with("bearing 180, range 10800, {motion}") == :off_the_chart
expect problem_with("east 1, north 1, heading 0, course 0, speed 1000.1") == :bad_value(:speed)
expect problem_with("east 1, north 1, range 1, {motion}") == :two_positions
expect problem_with("north 1, bearing 10, range 1, {motion}") == :two_positions
expect problem_with("bearing 10, range 0.000539, {motion}") == :on_top_of_own_ship
expect problem_with("bearing 10, range 0.000541, {motion}") is none
expect problem_with("east -10800, north 10800, heading 0, course 0, speed 1000,") is none

test "no number has a default, and none may be given twice" {
  position = each(["east 3", "north 4"], ["bearing 30", "range 4"])
  fields = [position[0], position[1], "heading 1", "course 2", "speed 3"]
  chosen = fields[each(0..5)]
  field = Field.from_name(chosen.cut(' ').0) else panic("it's a field")
  expect problem_with(fields.filter(other => other != chosen).join(", ")) == :missing(field)
  expect problem_with("{fields.join(", ")}, {chosen}") == :repeated(field)
}

test "any vessel may have a kind, anywhere among her fields" {
  kind = each(Kind.all)
  situation = parse("""
    own A: east 0, north 0, {motion}, kind {kind}
    target B: kind {kind}, bearing 10, range 1, {motion}
    target C: east 1, north 1, {motion}
    """)
  expect situation.vessels().map(vessel => vessel.kind) == [kind, kind, :power]
}

expect problem_with(
  "east 1, north 1, {motion}, kind {each("rowing", "Sailing", "", "1", "power sailing")}"
) == :bad_value(:kind)

expect problem_with("kind power, east 1, north 1, {motion}, kind power") == :repeated(:kind)

expect complaint("own A: east 0, north 0, {motion}, kind rowing")
  == "line 1: kind takes one word: power, sailing, fishing or restricted"

test "the word kind doesn't make a name or a title look like a vessel" {
  words = each("Tug, kind 2", "Sloop, kind sailing", "Kind 1 range 2 heading 3 course 4 speed 5")
  situation = parse("title {words}\nown {words}: east 0, north 0, {motion}")
  expect situation.title == words and situation.own.name == words and situation.own.kind == :power
}

fn line_for(role: Str, vessel: Vessel) -> Text {
  (heading, course) = (F64(vessel.heading) / 10.0, F64(vessel.course) / 10.0)
  "{role} {vessel.name}: east {vessel.east}, north {vessel.north}, heading {heading}, course {course}, speed {vessel.speed}, kind {vessel.kind}\n"
}

test "every vessel reads back as she was written, in order" (first: Vessel, others: List<Vessel>) {
  own = Vessel { ..first, name: "Own" }
  var targets = List<Vessel>(), text = line_for("own", own)
  for index, other in others {
    target = Vessel { ..other, name: "No. {index}" }
    line = line_for("target", target)
    if own.range_to(target) * 1852.0 < 1.0 {
      expect parse(text + line) fails Mistake.at(_, :on_top_of_own_ship)
    } else {
      targets.push(target)
      text.add(line)
    }
  }

  expect parse(text) == Scene { title: "Encounter diagram", own, targets }
}

test "a bearing is true, and is taken from own ship and not from the last target" {
  north = "target N: bearing 000, range 3, {motion}\n"
  [first, second] = parse("{own_line}{north}{north.replace("000", "270")}").targets
    else panic("there are two targets")
  expect (first.east, first.north, second.east, second.north) == (1.0, 1.0, -2.0, -2.0)
}

expect complaint("own A: hedding 1")
  == "line 1: \"hedding\" isn't one of east, north, bearing, range, heading, course, speed, kind"

expect complaint("own A: east 0, north 0, heading 400")
  == "line 1: heading takes one number: degrees from 0 to 360, with at most one decimal"

test "each message says what's wrong" {
  (problem, words) = each(
    (Problem.second_title, "already has a title"),
    (Problem.vessel_in_title, "her own line"),
    (Problem.second_own_ship, "already has an own ship"),
    (Problem.target_before_own_ship, "has to come before the targets"),
    (Problem.no_name, "needs a name"),
    (Problem.field_in_name, "its own line"),
    (Problem.repeated(:course), "course is given twice"),
    (Problem.two_positions, "but not both"),
    (Problem.own_ship_by_bearing, "as east and north"),
    (Problem.off_the_chart, "over 10800 nautical miles"),
    (Problem.on_top_of_own_ship, "within a metre"),
  )
  expect problem.message().contains(words)
}

test "wherever a scene is cut off, it may still be one" {
  text = """
    \u{feff}  # Æ
    \u{2028}title Ærø\u{85}own\tA: east 0, north 0, heading 0, course 0, speed 0, kind power\r
    target B: bearing 10, range 2, heading 0, course 0, speed 0
    """
  expect parse(text).targets.size == 1
  for size in 0..=text.size { expect may_start_with(text.bytes[..size]) }
}

test "the start of a sheet, an answer key or a binary file isn't a scene's" {
  expect not may_start_with(each("<svg xmlns", "no\tname", "\u{0}\u{0}", "# Notes\nSee it").bytes)
}
