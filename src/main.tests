// These tests run the real main on a simulated machine.
import tasks
import server/scenarios {
  CommandResult, check_all_or_nothing, read_file, read_file_bytes, run_command, write_file,
}
import ./drawn

const two_targets = """
  # Skua is on the line 22.5° abaft own ship's starboard beam.
  title Crossing in a tideway
  own Osprey: east 0, north 0, heading 045, course 060, speed 12
  target Tern: east 2, north 1.5, heading 300, course 310, speed 9
  target Skua: bearing 157.5, range 2, heading 020, course 030, speed 18
  """

fn with_tool(steps: fn()) {
  scenarios.run(main, autostart: false, files: [("in", two_targets), ("old.svg", "old")], steps)
}

fn refusal(exit_code: u8, message: Str) -> CommandResult {
  CommandResult { exit_code, stderr: "encounters: {message}\n" }
}

// ## Reading a scene

test "a file or standard input is drawn, and printed" with scenarios {
  with_tool(() => {
    printed = run_command("in")
    expect printed.exit_code == 0 and printed.stderr == ""
    expect printed.stdout.starts_with("<svg ") and printed.stdout.ends_with("</svg>\n")
    expect run_command("", input: two_targets) == printed
    expect run_command("- -o -", input: two_targets) == printed
  })
}

test "two vessels on one line, or a target within a metre, are refused" with scenarios {
  with_tool(() => {
    own = "own Osprey: east 0, north 0, heading 000, course 000, speed 10"
    tern = "target Tern: bearing 000, range 4, heading 180, course 180, speed 10"
    gannet = "target Gannet: east 3, north 3, heading 270, course 270, speed 10"
    tender = "target Tender: bearing 090, range 0.0005, heading 000, course 000, speed 10"
    expect run_command("--table", input: "{own}\n{tern} {gannet}\n")
      == refusal(1, "line 2: the name has a field in it. Give each vessel or comment its own line")
    expect run_command("", input: "{own}\n{tern}\n{tender}\n")
      == refusal(1, "line 3: the target is within a metre of own ship, so she has no bearing")
    expect run_command("missing.txt") == refusal(2, "\"missing.txt\": no such file or folder")
  })
}

test "no answer key is given for a wrong kind or a wrong limit" with scenarios {
  with_tool(() => {
    own = "own Osprey: east 0, north 0, heading 000, course 000, speed 10\n"
    rower = "target Tern: bearing 000, range 4, heading 180, course 180, speed 10, kind rowing\n"
    expect run_command("--table", input: own + rower)
      == refusal(1, "line 2: kind takes one word: power, sailing, fishing or restricted")

    refused = run_command("--table --cpa 20.01", input: own)
    expect refused.exit_code == 2 and refused.stdout == "" and refused.stderr.contains("--cpa")
  })
}

test "a damaged scene is drawn or refused" (position: u16, new_byte: u8?) {
  var input = copy two_targets.bytes
  index = Int(position) % input.size
  if new_byte is some(byte) { input[index] = byte } else { input.truncate(index) }
  situation = scene_file.parse(input.utf8_lossy()) catch _ { return }
  diagram = tasks.isolated(
    limits: tasks.Limits { cpu: :total(1s) },
    () => sheet.draw(situation, usual_margins, usual_limits),
  )
  expect not diagram.contains("NaN")
}

// ## The margins and the limits

test "--band takes tenths of a degree, up to the beam" with scenarios {
  with_tool(() => {
    expect run_command("in --band 5") == run_command("in")
    expect run_command("in --band 22.5").stdout != run_command("in").stdout
    expect run_command("in --band {each("22.6", "-1", "1.25", "wide")}").exit_code == 2
  })
}

test "--head-on is 6 degrees unless it's given, and has the same limits" with scenarios {
  with_tool(() => {
    expect run_command("in --head-on 6") == run_command("in")
    expect run_command("in --head-on {each("0", "22.5")}").exit_code == 0
    expect run_command("in --head-on {each("22.6", "-1", "1.25", "wide")}").exit_code == 2
  })
}

test "the margins change the labels" with scenarios {
  with_tool(() => {
    write_file(
      "near",
      """
        own A: east 0, north 0, heading 0, course 0, speed 9
        target B: bearing 008, range 1, heading 188, course 188, speed 9
        target C: bearing 105, range 1, heading 0, course 350, speed 9
        """,
    )
    expect labels("near") == ["own ship", "crossing", "crossing"]
    expect labels("near --head-on 8") == ["own ship", "head-on", "crossing"]
    expect labels("near --band 7.5") == ["own ship", "crossing", "doubtful"]

    reasons = drawn.words(drawn.read(run_command("near --band 7.5").stdout), "roster/row/why")
    expect reasons[1].contains("assume overtaking")
  })
}

fn labels(arguments: Str) -> List<Text> {
  drawn.words(drawn.read(run_command(arguments).stdout), "bow-up/tag/label")
}

test "--cpa takes hundredths of a mile up to 20, and --tcpa whole minutes up to 600"
    with scenarios {
  with_tool(() => {
    for limit in ["--cpa 0", "--cpa 0.01", "--cpa 20", "--tcpa 1", "--tcpa 600"] {
      expect run_command("in {limit}").exit_code == 0
    }

    for (option, values) in [
      ("--cpa", "20.01 -0.01 0.005 near NaN"),
      ("--tcpa", "0 601 -1 1.5 soon"),
    ] {
      for value in values.words() {
        refused = run_command("in {option} {value}")
        expect refused.exit_code == 2 and refused.stdout == "" and refused.stderr.contains(option)
      }
    }
  })
}

test "the sheet states both limits" with scenarios {
  with_tool(() => {
    (options, statement) = each(
      ("", "CPA at most 1.00 NM, and TCPA at most 60 min"),
      ("--cpa 0.25 --tcpa 600", "CPA at most 0.25 NM, and TCPA at most 600 min"),
    )
    expect drawn.words(drawn.read(run_command("in {options}").stdout), "key/entry/detail")
      .has(statement)
  })
}

// ## Choosing the range

const close_quarters = """
  title Close quarters
  own Osprey: east 0, north 0, heading 000, course 000, speed 12
  target Tern: bearing 045, range 1.5, heading 270, course 270, speed 12
  target Skua: bearing 180, range 3, heading 000, course 000, speed 15
  """

test "--range 3 puts Tern halfway to the rim, and Skua on it" with scenarios {
  with_tool(() => {
    write_file("near.txt", close_quarters)
    expect run_command("near.txt --range 3 --out near.svg") == CommandResult {}
    shapes = drawn.read(read_file("near.svg") else panic("it wasn't saved"))
    expect drawn.only(shapes, "scale").words
      == "Range rings are 1 NM apart. Vectors show 6 minutes of motion over the ground. The range is 3 NM."
    for panel in ["north-up", "bow-up"] {
      sea = drawn.only(shapes, "{panel}/circle")
      parts = drawn.all(shapes, "{panel}/target/hull")
        .map(hull => ((hull.origin - sea.origin).length() / sea.number("r")).to_fixed(4))
      expect parts == ["0.5000", "1.0000"]
    }
  })
}

test "--range takes hundredths of a mile from 0.25 to 96, read as --cpa is" with scenarios {
  with_tool(() => {
    for value in ["0.25", "0.250", ".5", "96"] {
      expect run_command("in --range {value}").exit_code == 0
    }

    option = each("", "--table")
    for value in "0.24 96.01 1.505 0 -3 far NaN".words() {
      refused = run_command("--range {value} {option}", input: close_quarters)
      expect refused.exit_code == 2 and refused.stdout == "" and refused.stderr.contains("--range")
    }

    expect run_command("--help").stdout.contains("--range MILES")
  })
}

test "--range goes with the other options, and doesn't hide a mistake" with scenarios {
  with_tool(() => {
    options = "in --band 10 --head-on 3 --cpa 0.25 --tcpa 30"
    (fitted, chosen) = (run_command(options), run_command("{options} --range 2.2"))
    expect chosen.stdout.contains("The range is 2.2 NM, and 1 target is beyond it.")
    for part in ["key", "roster"] {
      expect drawn.inside(drawn.read(chosen.stdout), part)
        == drawn.inside(drawn.read(fitted.stdout), part)
    }

    scene = """
      own Osprey: east 0, north 0, heading 000, course 000, speed 12
      target Tern: bearing 045, range 1.5, heading 270, course 270
      """
    expect run_command("--range {each("3", "1")}", input: scene)
      == refusal(1, "line 2: speed is missing")
  })
}

// ## The answer key

// Checks all that --table prints. `rows` has " | " for each tab.
fn expect_answer_key(options: Str, scene: Str, rows: Str) {
  header = "no | name | range | trend | relative | aspect | label | cpa | tcpa | gives-way | rule"
  stdout = "{header}\n{rows}".trim().replace(" | ", "\t") + "\n"
  with_tool(() => {
    write_file("scene.txt", scene)
    expect run_command("--table {options} scene.txt") == CommandResult { stdout }
    expect run_command("--table {options}", input: scene) == CommandResult { stdout }
  })
}

const readme: [u8] = embed "../README.md"
const example: [u8] = embed "../examples/tideway.txt"

test "README.md shows the example's answer key as it's printed" with scenarios {
  with_tool(() => {
    write_file("tideway.txt", example)
    expect readme.contains("```\n{run_command("tideway.txt --table").stdout}```\n")
  })
}

test "the answer key for one of each meeting" with scenarios {
  scene = """
    title One of each
    own Osprey: east 0, north 0, heading 000, course 000, speed 10
    target Tern: bearing 000, range 4, heading 180, course 180, speed 10
    target Gannet: east 3, north 3, heading 270, course 270, speed 10
    target Fulmar: east -2, north 2, heading 090, course 090, speed 10
    target Petrel: bearing 180, range 2, heading 000, course 000, speed 16
    target Puffin: east 0.5, north 2, heading 000, course 000, speed 6
    target Passed: east -0.5, north -2, heading 180, course 180, speed 10
    target Consort: bearing 090, range 0.05, heading 000, course 000, speed 10
    """
  rows = """
    1 | Tern | 4.00 | closing | 000.0 | 000.0 | head-on | 0.00 | 12.0 | both | 14
    2 | Gannet | 4.24 | closing | 045.0 | 315.0 | crossing | 0.00 | 18.0 | own | 15
    3 | Fulmar | 2.83 | closing | 315.0 | 045.0 | crossing | 0.00 | 12.0 | target | 15
    4 | Petrel | 2.00 | closing | 180.0 | 000.0 | overtaking | 0.00 | 20.0 | target | 13
    5 | Puffin | 2.06 | closing | 014.0 | 194.0 | overtaking | 0.50 | 30.0 | own | 13
    6 | Passed | 2.06 | opening | 194.0 | 194.0 | overtaking | - | - | - | -
    7 | Consort | 0.050 | steady | 090.0 | 270.0 | crossing | - | - | - | -
    """
  expect_answer_key("", scene, rows)
}

test "the answer key for no targets is just its header" with scenarios {
  expect_answer_key("", "own Osprey: east 0, north 0, heading 000, course 000, speed 10\n", "")
}

test "the answer key for a scene that another editor saved, with odd names" with scenarios {
  scene = """
    \u{feff}# Saved by another editor
    title Lesson 3: bearing 112.5 and the doubtful band

    own Osprey: speed 10, course 360, heading 360, north -2, east 1
    # target Tern: east 1, north 2, heading 180, course 180, speed 10
    target Pilot: No. 1: east 4, north 1, heading 270, course 270, speed 10
    target Sloop, kind sailing: bearing 360, range 4, heading 180, course 180, speed 6

    """
  rows = """
    1 | Pilot: No. 1 | 4.24 | closing | 045.0 | 315.0 | crossing | 0.00 | 18.0 | own | 15
    2 | Sloop, kind sailing | 4.00 | closing | 000.0 | 000.0 | head-on | 0.00 | 15.0 | both | 14
    """
  expect_answer_key("--out -", scene.replace("\n", "\r\n"), rows)
}

const on_the_edges = """
  own Osprey: east 0, north 0, heading 000, course 000, speed 10
  target Tern: bearing 010, range 2, heading 190, course 190, speed 10
  target Gannet: bearing 010.1, range 2, heading 190.1, course 190.1, speed 10
  target Shag: bearing 112.4, range 1, heading 000, course 000, speed 10
  target Skua: bearing 112.5, range 1, heading 000, course 000, speed 10
  target Petrel: bearing 112.6, range 1, heading 000, course 000, speed 10
  """

test "the answer key for the edge of head-on, and a band with no width" with scenarios {
  rows = """
    1 | Tern | 2.00 | closing | 010.0 | 000.0 | head-on | 0.17 | 6.0 | both | 14
    2 | Gannet | 2.00 | closing | 010.1 | 000.0 | crossing | 0.18 | 6.0 | own | 15
    3 | Shag | 1.00 | steady | 112.4 | 292.4 | crossing | - | - | - | -
    4 | Skua | 1.00 | steady | 112.5 | 292.5 | doubtful | - | - | - | -
    5 | Petrel | 1.00 | steady | 112.6 | 292.6 | overtaking | - | - | - | -
    """
  expect_answer_key("--head-on 10 --band 0", on_the_edges, rows)
}

test "the answer key for the edges of the limits, and sides that are in doubt" with scenarios {
  scene = """
    own Osprey: east 0, north 0, heading 000, course 000, speed 10
    target On the limit: east -1.004, north 5, heading 180, course 180, speed 10
    target Wide: east -1.006, north 5, heading 180, course 180, speed 10
    target Green: east 0.8, north 5, heading 180, course 180, speed 10
    target Red ahead: bearing 000, range 1, heading 270, course 270, speed 5
    target Green ahead: bearing 000, range 1, heading 090, course 090, speed 5
    target Bow on: bearing 315, range 1, heading 135, course 135, speed 10
    target An hour: bearing 000, range 2.001, heading 000, course 000, speed 8
    target Later: bearing 000, range 2.004, heading 000, course 000, speed 8
    """
  rows = """
    1 | On the limit | 5.10 | closing | 348.6 | 348.6 | crossing | 1.00 | 15.0 | both | 8
    2 | Wide | 5.10 | closing | 348.6 | 348.6 | crossing | 1.01 | 15.0 | - | -
    3 | Green | 5.06 | closing | 009.1 | 009.1 | crossing | 0.80 | 15.0 | both | 8
    4 | Red ahead | 1.00 | closing | 000.0 | 270.0 | crossing | 0.45 | 4.8 | own | 15
    5 | Green ahead | 1.00 | closing | 000.0 | 090.0 | crossing | 0.45 | 4.8 | target | 15
    6 | Bow on | 1.00 | closing | 315.0 | 000.0 | crossing | 0.38 | 3.0 | target | 15
    7 | An hour | 2.00 | closing | 000.0 | 180.0 | overtaking | 0.00 | 60.0 | own | 13
    8 | Later | 2.00 | closing | 000.0 | 180.0 | overtaking | 0.00 | 60.1 | - | -
    """
  expect_answer_key("", scene, rows)
}

test "the answer key for other margins and limits, and vessels that are set sideways"
    with scenarios {
  scene = """
    own Osprey: east 0, north 0, heading 000, course 020, speed 10
    target Skua: bearing 104, range 1, heading 335, course 343, speed 12
    target Slow\tboat: bearing 020, range 3, heading 020, course 020, speed 5
    target Set down: bearing 020, range 3, heading 180, course 200, speed 8
    target Tern: bearing 000, range 3, heading 180, course 180, speed 8
    """
  rows = """
    1 | Skua | 1.00 | closing | 104.0 | 309.0 | doubtful | 0.05 | 8.3 | target | 13
    2 | Slow boat | 3.00 | closing | 020.0 | 180.0 | overtaking | 0.00 | 36.0 | - | -
    3 | Set down | 3.00 | closing | 020.0 | 020.0 | crossing | 0.00 | 10.0 | both | 8
    4 | Tern | 3.00 | closing | 000.0 | 000.0 | head-on | 0.58 | 10.0 | - | -
    """
  expect_answer_key("--band 10 --cpa 0.25 --tcpa 30", scene, rows)
}

test "the answer key for different kinds" with scenarios {
  scene = """
    own Osprey: east 0, north 0, heading 000, course 000, speed 10, kind sailing
    target Coaster: east 3, north 3, heading 270, course 270, speed 10, kind power
    target Ferry: bearing 000, range 4, heading 180, course 180, speed 20
    target Trawler: east -1, north 2.5, heading 090, course 090, speed 4, kind fishing
    target Sloop: east 1, north 2, heading 270, course 270, speed 5, kind sailing
    target Barge: bearing 000, range 1, heading 000, course 000, speed 4
    target Cable ship: kind restricted, bearing 180, range 1, heading 000, course 000, speed 12
    """
  rows = """
    1 | Coaster | 4.24 | closing | 045.0 | 315.0 | crossing | 0.00 | 18.0 | target | 18
    2 | Ferry | 4.00 | closing | 000.0 | 000.0 | head-on | 0.00 | 8.0 | target | 18
    3 | Trawler | 2.69 | closing | 338.2 | 068.2 | crossing | 0.00 | 15.0 | own | 18
    4 | Sloop | 2.24 | closing | 026.6 | 296.6 | crossing | 0.00 | 12.0 | unknown | 12
    5 | Barge | 1.00 | closing | 000.0 | 180.0 | overtaking | 0.00 | 10.0 | own | 13
    6 | Cable ship | 1.00 | closing | 180.0 | 000.0 | overtaking | 0.00 | 30.0 | target | 13
    """
  expect_answer_key("", scene, rows)
}

test "the answer key for overtaking, whatever the kinds" with scenarios {
  scene = """
    own Seiner: east 5, north -2, heading 000, course 000, speed 6, kind fishing
    target Skua: bearing 107.5, range 1, heading 330, course 330, speed 9.5, kind restricted
    target Shag: bearing 107.4, range 1, heading 330, course 330, speed 9.5, kind restricted
    target Auk: bearing 300, range 1, heading 010, course 020, speed 4
    target Drifter: bearing 000, range 2, heading 180, course 180, speed 4, kind fishing
    target Backing: bearing 180, range 0.5, heading 180, course 000, speed 8
    """
  rows = """
    1 | Skua | 1.00 | closing | 107.5 | 317.5 | doubtful | 0.13 | 11.3 | target | 13
    2 | Shag | 1.00 | closing | 107.4 | 317.4 | crossing | 0.13 | 11.3 | own | 18
    3 | Auk | 1.00 | closing | 300.0 | 110.0 | doubtful | 0.48 | 20.1 | own | 13
    4 | Drifter | 2.00 | closing | 000.0 | 000.0 | head-on | 0.00 | 12.0 | both | 8
    5 | Backing | 0.50 | closing | 180.0 | 180.0 | overtaking | 0.00 | 15.0 | both | 13
    """
  expect_answer_key("", scene, rows)
}

test "the answer key for ranges that are halfway, or exactly a tenth of a mile" with scenarios {
  scene = """
    own Osprey: east 0, north 0, heading 000, course 000, speed 10
    target A: bearing 000, range 0.375, heading 180, course 180, speed 10
    target B: bearing 010, range 0.375, heading 180, course 180, speed 10
    target C: bearing 000, range 0.1, heading 180, course 180, speed 10
    target D: bearing 010, range 0.1, heading 180, course 180, speed 10
    target E: bearing 000, range 1.005, heading 180, course 180, speed 10
    target F: bearing 000, range 0.0625, heading 180, course 180, speed 10
    target G: bearing 010, range 0.0625, heading 180, course 180, speed 10
    target H: bearing 000, range 0.3749, heading 180, course 180, speed 10
    """
  rows = """
    1 | A | 0.38 | closing | 000.0 | 000.0 | head-on | 0.00 | 1.1 | both | 14
    2 | B | 0.38 | closing | 010.0 | 010.0 | crossing | 0.07 | 1.1 | both | 8
    3 | C | 0.10 | closing | 000.0 | 000.0 | head-on | 0.00 | 0.3 | both | 14
    4 | D | 0.10 | closing | 010.0 | 010.0 | crossing | 0.02 | 0.3 | both | 8
    5 | E | 1.01 | closing | 000.0 | 000.0 | head-on | 0.00 | 3.0 | both | 14
    6 | F | 0.063 | closing | 000.0 | 000.0 | head-on | 0.00 | 0.2 | both | 14
    7 | G | 0.063 | closing | 010.0 | 010.0 | crossing | 0.01 | 0.2 | both | 8
    8 | H | 0.37 | closing | 000.0 | 000.0 | head-on | 0.00 | 1.1 | both | 14
    """
  expect_answer_key("", scene, rows)
}

const hard_to_round = """
  own Osprey: east 0, north 0, heading 000, course 000, speed 10
  target Halfway: east 1.005, north 1, heading 180, course 180, speed 6
  target Creeping: bearing 000, range 0.04, heading 000, course 000, speed 9.95
  target On station: bearing 000, range 0.04, heading 000, course 000, speed 9.96
  target Close: bearing 090, range 0.0996, heading 000, course 000, speed 10
  """

test "the answer key for a halfway CPA, and a range that's barely closing" with scenarios {
  rows = """
    1 | Halfway | 1.42 | closing | 045.1 | 045.1 | crossing | 1.01 | 3.8 | - | -
    2 | Creeping | 0.040 | closing | 000.0 | 180.0 | overtaking | 0.00 | 48.0 | own | 13
    3 | On station | 0.040 | steady | 000.0 | 180.0 | overtaking | - | - | - | -
    4 | Close | 0.100 | steady | 090.0 | 270.0 | crossing | - | - | - | -
    """
  expect_answer_key("", hard_to_round, rows)
}

test "the answer key is the same at any range, even for targets beyond it" with scenarios {
  rows = """
    1 | Tern | 1.50 | closing | 045.0 | 315.0 | crossing | 0.00 | 5.3 | own | 15
    2 | Skua | 3.00 | closing | 180.0 | 000.0 | overtaking | 0.00 | 60.0 | target | 13
    """
  expect_answer_key(each("", "--range 3", "--range 0.25"), close_quarters, rows)
}

test "the answer key at the least range" with scenarios {
  scene = """
    own Launch: east 0, north 0, heading 090, course 090, speed 6
    target Dinghy: east 0.2, north 0, heading 270, course 270, speed 4, kind sailing
    """
  row = "1 | Dinghy | 0.20 | closing | 000.0 | 000.0 | head-on | 0.00 | 1.2 | own | 18"
  expect_answer_key("--range 0.25", scene, row)
}

test "the answer key at the greatest range" with scenarios {
  scene = """
    own Osprey: east 0, north 0, heading 000, course 000, speed 12
    target Tanker: east 0.5, north 40, heading 180, course 180, speed 18
    """
  row = "1 | Tanker | 40.00 | closing | 000.7 | 000.7 | head-on | 0.50 | 80.0 | both | 14"
  expect_answer_key("--range 96 --tcpa 90", scene, row)
}

// ## Saving with --out

// The option for each output, and what its messages call it.
const outputs: [(Str, Str)] = [("", "diagram"), ("--table", "answer key")]

test "--out saves what would be printed, in place of a file that isn't a scene" with scenarios {
  with_tool(() => {
    (long_word, with_a_mistake) = ("x".repeat(300), two_targets + "x")
    write_file("old.svg", each("old", "", long_word, with_a_mistake))
    option = each(outputs).0
    expect run_command("{option} {each("in", "-")} -o old.svg", input: two_targets)
      == CommandResult {}
    expect read_file("old.svg") == run_command("{option} in").stdout
  })
}

test "--out replaces an earlier sheet or answer key with either" with scenarios {
  with_tool(() => {
    (earlier, later) = (each("in", "in --table"), each("in --band 9", "in --band 9 --table"))
    expect run_command("{earlier} -o old.svg") == CommandResult {}
    expect run_command("{later} -o old.svg") == CommandResult {}
    expect read_file("old.svg") == run_command(later).stdout
  })
}

test "--out replaces another lesson's answer key, and makes no folder" with scenarios {
  with_tool(() => {
    write_file("lesson.txt", on_the_edges)
    write_file("key.txt", run_command("--table", input: hard_to_round).stdout)
    command = "lesson.txt --table --head-on 10 --band 0"
    expect run_command("{command} --out key.txt") == CommandResult {}
    expect read_file("key.txt") == run_command(command).stdout

    expect run_command("lesson.txt --out sheets/lesson.svg")
      == refusal(3, "the diagram wasn't written: \"sheets/lesson.svg\": no such file or folder")
    expect read_file("sheets/lesson.svg") is none
  })
}

test "however a scene is given and --out is spelled, the scene survives" with scenarios {
  with_tool(() => {
    text = each(two_targets, "\u{feff}{two_targets.replace("\n", "\r\n")}")
    write_file("in", text)
    (option, source) = (each(outputs).0, each("in", "./in", "-", ""))
    expect run_command("{option} {source} -o {each("in", "./in")}", input: text)
      == refusal(2, "--out would overwrite the scene")
    expect read_file("in") == text
  })
}

const lesson = """
  title Lesson one
  own Osprey: east 0, north 0, heading 000, course 000, speed 10
  target Tern: bearing 000, range 4, heading 180, course 180, speed 10
  target Gannet: east 3, north 3, heading 270, course 270, speed 10
  """

test "a lesson survives --out, when part of it or another lesson is piped in" with scenarios {
  with_tool(() => {
    write_file("lesson.txt", lesson)
    without_tern = lesson.lines().filter(line => not line.contains("Tern")).join("\n")
    expect run_command("--table --out lesson.txt", input: each(without_tern, two_targets))
      == refusal(2, "--out would overwrite the scene")
    expect read_file("lesson.txt") == lesson
    expect run_command("--table lesson.txt").stdout.replace("\t", " ").lines()[1..] == [
      "1 Tern 4.00 closing 000.0 000.0 head-on 0.00 12.0 both 14",
      "2 Gannet 4.24 closing 045.0 315.0 crossing 0.00 18.0 own 15",
    ]
  })
}

// What an editor or a slip might put before or after a scene.
type Piece = spaces(u16) | line_end(u8) | comment | byte_order_mark | title | own_ship | byte(u8)

fn spelled(piece: Piece) -> List<u8> {
  ends: [Str] = ["\n", "\r\n", "\r", "\u{b}", "\u{c}", "\u{85}", "\u{2028}", "\u{2029}"]
  match piece {
    :spaces(count) => concat([" ".repeat(count)])
    :line_end(which) => concat([ends[which % ends.size]])
    :comment => concat(["#<svg>\n"])
    :byte_order_mark => concat(["\u{feff}"])
    :title => concat(["title\tÆ\n"])
    :own_ship => concat(["own A: east 0, north 0, heading 0, course 0, speed 0\n"])
    :byte(value) => [value]
  }
}

test "--out refuses just the files that the command would read as a scene" (
  before: List<Piece>,
  after: Piece?,
) with scenarios {
  contents = (before.first_items(3) + [:own_ship, after else :comment]).flat_map(spelled)
  with_tool(() => {
    write_file("file", contents)
    is_a_scene = run_command("--table file").exit_code == 0
    saved = run_command("--table in -o file")
    if is_a_scene {
      expect saved == refusal(2, "--out would overwrite the scene")
      expect read_file_bytes("file") == contents
    } else {
      expect saved == CommandResult {}
      expect read_file("file") == run_command("--table in").stdout
    }
  })
}

test "a failure says why, and changes no file" with scenarios {
  with_tool(() => {
    (option, output) = each(outputs)
    expect run_command("{option} -o old.svg", input: "own A: east 0")
      == refusal(1, "line 1: north is missing")
    write_file("latin", [0xe9])
    expect run_command("{option} latin -o old.svg") == refusal(1, "the scene isn't UTF-8 text")
    expect run_command("{option} x -o old.svg") == refusal(2, "\"x\": no such file or folder")
    expect run_command("{option} in -o no/x")
      == refusal(3, "the {output} wasn't written: \"no/x\": no such file or folder")
    expect read_file("old.svg") == "old" and read_file("in") == two_targets
  })
}

test "whatever fails, a lesson that --out names is left as it was" with scenarios {
  with_tool(() => {
    write_file("lesson.txt", lesson)
    simulate(() => { _ = run_command("--table in -o lesson.txt") })
    expect read_file("lesson.txt") == lesson
  })
}

test "whatever fails, the saved diagram is the old one or the new one" with scenarios {
  with_tool(() => check_all_or_nothing("in -o old.svg"))
}

test "whatever fails, the saved answer key is the old file or the new one" with scenarios {
  with_tool(() => check_all_or_nothing("--table in -o old.svg"))
}
