// These tests run the real main on a simulated machine.
import tasks
import server/scenarios { CommandResult, check_all_or_nothing, read_file, run_command, write_file }
import ./drawn

const tideway = """
  # Skua is on the line 22.5° abaft own ship's starboard beam.
  title Crossing in a tideway
  own Osprey: east 0, north 0, heading 045, course 060, speed 12
  target Tern: east 2, north 1.5, heading 300, course 310, speed 9
  target Skua: bearing 157.5, range 2, heading 020, course 030, speed 18
  """

fn with_tool(steps: fn()) {
  scenarios.run(main, autostart: false, files: [("in", tideway), ("old.svg", "old")], steps)
}

fn refusal(exit_code: u8, message: Str) -> CommandResult {
  CommandResult { exit_code, stderr: "encounters: {message}\n" }
}

test "a file or standard input is drawn, and printed or saved" with scenarios {
  with_tool(() => {
    printed = run_command("in")
    expect printed.exit_code == 0 and printed.stderr == ""
    expect printed.stdout.starts_with("<svg ") and printed.stdout.ends_with("</svg>\n")
    expect run_command("", input: tideway) == printed
    expect run_command("- -o -", input: tideway) == printed
    expect run_command("in -o old.svg") == CommandResult {}
    expect read_file("old.svg") == printed.stdout
  })
}

test "a failure says why, and changes no file" with scenarios {
  with_tool(() => {
    expect run_command("-o old.svg", input: "own A: east 0")
      == refusal(1, "line 1: north is missing")
    write_file("latin", [0xe9])
    expect run_command("latin -o old.svg") == refusal(1, "the scene isn't UTF-8 text")
    expect run_command("x -o old.svg") == refusal(2, "\"x\": no such file or folder")
    expect run_command("in -o ./in") == refusal(2, "--out would overwrite the scene")
    expect run_command("in -o no/x")
      == refusal(3, "the diagram wasn't written: \"no/x\": no such file or folder")
    expect read_file("old.svg") == "old" and read_file("in") == tideway
  })
}

test "however a scene is given and --out is spelled, the scene survives" with scenarios {
  with_tool(() => {
    text = each(tideway, "\u{feff}{tideway.replace("\n", "\r\n")}")
    write_file("in", text)
    expect run_command("{each("in", "./in", "-", "")} -o {each("in", "./in")}", input: text)
      == refusal(2, "--out would overwrite the scene")
    expect read_file("in") == text
  })
}

test "--out replaces any other file, even one of the scene's size" with scenarios {
  with_tool(() => {
    write_file("old.svg", each("", "x".repeat(tideway.size), tideway + "x"))
    expect run_command("{each("in", "-")} -o old.svg", input: tideway) == CommandResult {}
    expect read_file("old.svg") == run_command("in").stdout
  })
}

test "--band takes tenths of a degree, up to the beam" with scenarios {
  with_tool(() => {
    expect run_command("in --band 5") == run_command("in")
    expect run_command("in --band 22.5").stdout != run_command("in").stdout
    expect run_command("in --band {each("22.6", "-1", "1.25", "wide")}").exit_code == 2
  })
}

test "--head-on is 6 degrees unless it's given, and has the same limits" with scenarios {
  with_tool(() => {
    expect run_command("in --head-on 6") == run_command("in")
    expect run_command("in --head-on {each("0", "22.5")}").exit_code == 0
    expect run_command("in --head-on {each("22.6", "-1", "1.25", "wide")}").exit_code == 2
  })
}

test "--cpa takes hundredths of a mile up to 20, and --tcpa whole minutes up to 600"
    with scenarios {
  with_tool(() => {
    for limit in ["--cpa 0", "--cpa 0.01", "--cpa 20", "--tcpa 1", "--tcpa 600"] {
      expect run_command("in {limit}").exit_code == 0
    }

    for (option, values) in [
      ("--cpa", "20.01 -0.01 0.005 near NaN"),
      ("--tcpa", "0 601 -1 1.5 soon"),
    ] {
      for value in values.words() {
        refused = run_command("in {option} {value}")
        expect refused.exit_code == 2 and refused.stdout == "" and refused.stderr.contains(option)
      }
    }
  })
}

test "the margins change the labels" with scenarios {
  with_tool(() => {
    write_file(
      "near",
      """
        own A: east 0, north 0, heading 0, course 0, speed 9
        target B: bearing 008, range 1, heading 188, course 188, speed 9
        target C: bearing 105, range 1, heading 0, course 350, speed 9
        """,
    )
    expect labels("near") == ["own ship", "crossing", "crossing"]
    expect labels("near --head-on 8") == ["own ship", "head-on", "crossing"]
    expect labels("near --band 7.5") == ["own ship", "crossing", "doubtful"]

    reasons = drawn.words(drawn.read(run_command("near --band 7.5").stdout), "roster/row/why")
    expect reasons[1].contains("assume overtaking")
  })
}

fn labels(arguments: Str) -> List<Text> {
  drawn.words(drawn.read(run_command(arguments).stdout), "bow-up/tag/label")
}

test "whatever fails, the saved diagram is the old one or the new one" with scenarios {
  with_tool(() => check_all_or_nothing("in -o old.svg"))
}

test "a damaged scene is drawn or refused" (position: u16, new_byte: u8?) {
  var input = copy tideway.bytes
  index = Int(position) % input.size
  if new_byte is some(byte) { input[index] = byte } else { input.truncate(index) }
  situation = scene_file.parse(input.utf8_lossy()) catch _ { return }
  diagram = tasks.isolated(
    limits: tasks.Limits { cpu: :total(1s) },
    () => sheet.draw(situation, usual_margins, usual_limits),
  )
  expect not diagram.contains("NaN")
}
