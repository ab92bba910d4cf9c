// The command, which reads a scene and prints or saves its diagram or its answer key.
import cli
import io
import system
import ./answer_key
import ./approach { CpaLimit, TcpaLimit, usual_limits }
import ./encounter { usual_margins }
import ./scale { Range }
import ./scene { Scene }
import ./scene_file
import ./sectors { Margin }
import ./sheet

// Draws a traffic situation as SVG, north up and in own ship's frame. SCENE, or standard input,
// has a line for own ship and then one for each target, in nautical miles, degrees and knots.
// A vessel's kind is power (the default), sailing, fishing or restricted. For example:
//
//   title Crossing in a tideway
//   own Osprey: east 0, north 0, heading 045, course 060, speed 12
//   target Tern: east 2, north 1.5, heading 300, course 310, speed 9
//   target Skua: bearing 157.5, range 2, heading 020, course 030, speed 18, kind fishing
data Options {
  scene: cli.FileOrDash?,
  out: cli.FileOrDash?,  // save the output here, and don't print it. A scene is never replaced
  table: Bool,  // give an answer key in plain text, and not the diagram
  band: Margin = usual_margins.band,  // the doubt on each side of 22.5 degrees abaft the beam
  head_on: Margin = usual_margins.head_on,  // how far off each bow is still nearly ahead
  cpa: CpaLimit = usual_limits.cpa,  // a risk of collision comes this near, or nearer
  tcpa: TcpaLimit = usual_limits.tcpa,  // and does so this soon, or sooner
  range: Range?,  // how far both plots reach, from 0.25 to 96. Targets beyond it aren't plotted
}

Options is cli.Cli {
  scene as "SCENE",
  out as "-o --out FILE",
  band as "--band DEGREES",
  head_on as "--head-on DEGREES",
  cpa as "--cpa MILES",
  tcpa as "--tcpa MINUTES",
  range as "--range MILES"
}

// Nothing is printed or saved unless the whole scene was read without a mistake.
claim before io.save_or_print(_, _) { last read_scene returned _ }

// A file is only replaced if it was looked at, and didn't hold a scene.
claim before io.save_or_print(out, _) {
  if out is some(file) { last holds_a_scene(file) returned false }
}

claim never uses files except [
  io.reader_or_stdin,
  io.reader,
  io.Reader.fill,
  io.Reader.read_all,
  io.stat,
  io.save_or_print,
]

claim never uses Stdout except [cli.read, cli.report, io.save_or_print]

type Failure { exit_code: u8, message: Text }

fn run(options: Options) {
  source = options.scene?.path()
  out = options.out?.path()
  situation = read_scene(source) catch io.Error(e) { fail Failure { exit_code: 2, message: "{e}" } }
  margins = encounter.Margins { band: options.band, head_on: options.head_on }
  limits = approach.Limits { cpa: options.cpa, tcpa: options.tcpa }
  (what, output) = if options.table {
    ("answer key", answer_key.write(situation, margins, limits))
  } else {
    ("diagram", sheet.draw(situation, margins, limits, options.range))
  }

  save(output, out) catch io.Error(e) {
    fail Failure { exit_code: 3, message: "the {what} wasn't written: {e}" }
  }
}

fn read_scene(source: Path?) -> Scene {
  claim if succeeds { last scene_file.parse returned _ }

  text = io.reader_or_stdin(source).read_all().into_text()
    else fail Failure { exit_code: 1, message: "the scene isn't UTF-8 text" }
  scene_file.parse(text) catch mistake { fail Failure { exit_code: 1, message: mistake.message() } }
}

fn save(output: Str, out: Path?) {
  if out is some(target) and holds_a_scene(target) {
    fail Failure { exit_code: 2, message: "--out would overwrite the scene" }
  }

  io.save_or_print(out, add => add(output))
}

// Fails if the file can't be read, since it may then hold one. A pipe or a device is never read.
fn holds_a_scene(file: Path) -> Bool {
  if io.stat(file)?.kind != :file { return false }

  // An earlier sheet can be hundreds of megabytes, and its first line gives it away.
  var contents = io.reader(file)
  _ = contents.fill(4096)
  if not scene_file.may_start_with(contents.buffered()) { return false }

  text = contents.read_all().into_text() else return false
  _ = scene_file.parse(text) catch _ { return false }
  true
}

fn main() -> u8 {
  options = cli.read<Options>("encounters") catch e { return cli.report(e) }
  run(options) catch failure {
    return io.report(failure.exit_code, "encounters: {system.unquoted_line(failure.message)}")
  }

  0
}
