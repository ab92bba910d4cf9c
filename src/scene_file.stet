// Reads a scene as the instructor writes it:
//
//     title Crossing in a tideway
//     own Osprey: east 0, north 0, heading 045, course 060, speed 12
//     target Tern: bearing 100, range 2.5, heading 300, course 310, speed 9, kind sailing
import ./bearing { Bearing }
import ./scene { Kind, Knots, Miles, Scene, Vessel }

pub type Problem =
  | unknown_line
  | second_title
  | vessel_in_title
  | second_own_ship
  | target_before_own_ship
  | no_name
  | field_in_name
  | unknown_field(Text)
  | repeated(Field)
  | missing(Field)
  | bad_value(Field)
  | two_positions
  | own_ship_by_bearing
  | off_the_chart
  | on_top_of_own_ship

pub type Mistake = at(line_number: Int, Problem) | no_own_ship

const an_angle = "one number: degrees from 0 to 360, with at most one decimal"
const a_coordinate = "one number: nautical miles from -10800 to 10800"

pub table Field | wanted: Str {
  east          | a_coordinate
  north         | a_coordinate
  bearing       | an_angle
  range         | "one number: nautical miles from 0 to 10800"
  heading       | an_angle
  course        | an_angle
  speed         | "one number: knots from 0 to 1000"
  kind          | "one word: power, sailing, fishing or restricted"
}

fn Field.takes_a_number(self) -> Bool { self is not :kind }

fn Problem.message(self) -> Text {
  match self {
    :unknown_line => "a line has to start with title, own, target or #"
    :second_title => "the scene already has a title"
    :vessel_in_title => "the title has a vessel's fields in it. Give each vessel her own line"
    :second_own_ship => "the scene already has an own ship"
    :target_before_own_ship => "own ship has to come before the targets"
    :no_name => "a vessel needs a name, and a colon after it"
    :field_in_name => "the name has a field in it. Give each vessel or comment its own line"
    :unknown_field(word) =>
      "\"{word}\" isn't one of {Field.all.map(field => field.name).join(", ")}"
    :repeated(field) => "{field.name} is given twice"
    :missing(field) => "{field.name} is missing"
    :bad_value(field) => "{field.name} takes {field.wanted}"
    :two_positions => "give east and north, or bearing and range, but not both"
    :own_ship_by_bearing => "own ship's position has to be given as east and north"
    :off_the_chart => "that position is over 10800 nautical miles east, west, north or south"
    :on_top_of_own_ship => "the target is within a metre of own ship, so she has no bearing"
  }
}

pub fn Mistake.message(self) -> Text {
  match self {
    :at(line_number, problem) => "line {line_number}: {problem.message()}"
    :no_own_ship => "the scene has no own ship"
  }
}

pub fn parse(text: Str) -> Scene {
  // Every target is at least a metre from own ship, so she has a bearing.
  claim if succeeds {
    every target in result.targets { result.own.range_to(target) >= 1.0 / 1852.0 }
  }

  // A line that's refused is never skipped: the whole scene is refused with it.
  claim if succeeds { Draft.add_line never failed }

  var draft = Draft {}
  for index, line in with_plain_line_ends(text.trim_prefix("\u{feff}")).lines() {
    draft.add_line(line.trim()) catch problem { fail Mistake.at(index + 1, problem) }
  }

  own = draft.own else fail Mistake.no_own_ship
  Scene { title: draft.title else "Encounter diagram", own, targets: draft.targets }
}

// Whether a file that starts with these bytes may be a scene. They can end partway through a line,
// a keyword or a character, so only a line with an unknown first word rules it out.
pub fn may_start_with(bytes: [u8]) -> Bool {
  last = bytes.find_last_where(byte => not byte.is_letter()) else return true
  _ = parse(bytes[..last + 1].trim_partial_char().utf8_lossy()) catch mistake {
    return mistake is not :at(_, :unknown_line)
  }

  true
}

// An editor may show any of these as a line break, so a comment or a title mustn't run on past one.
const other_line_ends: [Str] = ["\r\n", "\r", "\u{b}", "\u{c}", "\u{85}", "\u{2028}", "\u{2029}"]

fn with_plain_line_ends(text: Str) -> Text {
  var plain = Text(text)
  for end in other_line_ends { plain = plain.replace(end, "\n") }
  plain
}

type Draft { title: Text? = none, own: Vessel? = none, targets: List<Vessel> = [] }
  claim every target in @targets {
    @own is some(own) and own.range_to(target) >= scene.least_range
  }

fn Draft.add_line(edit self, line: Str) {
  if line.is_empty() or line.starts_with("#") { return }
  (keyword, rest) = cut_word(line)
  match keyword {
    "title" => {
      if @title is not none { fail Problem.second_title }
      if has_whole_vessel(rest) { fail Problem.vessel_in_title }
      @title = rest
    }
    "own" => {
      if @own is not none { fail Problem.second_own_ship }
      @own = parse_vessel(rest, none)
    }
    "target" => {
      own = @own else fail Problem.target_before_own_ship
      target = parse_vessel(rest, own)
      if own.range_to(target) < scene.least_range { fail Problem.on_top_of_own_ship }
      @targets.push(target)
    }
    else => fail Problem.unknown_line
  }
}

// Splits trimmed text into its first word and the rest.
fn cut_word(text: Str) -> (Str, Str) {
  word = text.words().first() else ""
  (word, text.trim_prefix(word).trim())
}

// `own` is none while own ship herself is being read.
fn parse_vessel(text: Str, own: Vessel?) -> Vessel {
  (name, some(list)) = text.cut_last(':') else fail Problem.no_name
  if name.is_blank() { fail Problem.no_name }
  if has_field(name) or has_whole_vessel(name) { fail Problem.field_in_name }
  fields = parse_fields(list)
  (east, north) = fields.position(own)
  Vessel {
    name: name.trim(),
    east,
    north,
    heading: fields.angle(:heading),
    course: fields.angle(:course),
    speed: Knots.of(fields.number(:speed)) else fail Problem.bad_value(:speed),
    kind: fields.kind(),
  }
}

// A name may have colons, so if two lines have run together, the first vessel ends up in the name
// of the second. Her fields give that away.
fn has_field(name: Str) -> Bool {
  name.split_in(ascii_set(":,")).list()[1..].any(part => {
    (word, rest) = cut_word(part.trim())
    Field.from_name(word)?.takes_a_number() == true and cut_word(rest).0.to_float() is not none
  })
}

// Two for her position, and her heading, course and speed.
const fields_per_vessel = 5

// Whether text gives a number for as many fields as a vessel has, in any case and with any
// punctuation. A title may well give a few.
fn has_whole_vessel(text: Str) -> Bool {
  lower = text.lower_ascii()
  given = Field.all.count(field => {
    field.takes_a_number() and lower.split_text(field.name)[1..].any(leads_to_a_digit)
  })

  given >= fields_per_vessel
}

fn leads_to_a_digit(text: Str) -> Bool {
  text.bytes.first_where(byte => byte.is_letter() or byte.is_digit())?.is_digit() == true
}

type Fields { values: Map<Field, Text> }

fn parse_fields(list: Str) -> Fields {
  var values = Map<Field, Text>()
  for part in list.split(',') {
    if part.is_blank() { continue }
    (word, value) = cut_word(part.trim())
    field = Field.from_name(word) else fail Problem.unknown_field(word)
    if values.has(field) { fail Problem.repeated(field) }
    values[field] = value
  }

  Fields { values }
}

fn Fields.position(self, own: Vessel?) -> (Miles, Miles) {
  if not @values.has(:bearing) and not @values.has(:range) {
    return (@miles(:east), @miles(:north))
  }

  origin = own else fail Problem.own_ship_by_bearing
  if @values.has(:east) or @values.has(:north) { fail Problem.two_positions }
  range = @miles(:range)
  if range < 0.0 { fail Problem.bad_value(:range) }

  offset = scene.toward(@angle(:bearing)) * range
  east = Miles.of(origin.east + offset.x) else fail Problem.off_the_chart
  north = Miles.of(origin.north + offset.y) else fail Problem.off_the_chart
  (east, north)
}

fn Fields.kind(self) -> Kind {
  word = @values.get(:kind) else return :power
  Kind.from_name(word) else fail Problem.bad_value(:kind)
}

fn Fields.value(self, field: Field) -> Text { @values.get(field) else fail Problem.missing(field) }

fn Fields.angle(self, field: Field) -> Bearing {
  bearing.read(@value(field)) else fail Problem.bad_value(field)
}

fn Fields.number(self, field: Field) -> F64 {
  @value(field).to_float() else fail Problem.bad_value(field)
}

fn Fields.miles(self, field: Field) -> Miles {
  Miles.of(@number(field)) else fail Problem.bad_value(field)
}
