// hallway-signs MAP OUT
//
// Reads a campus map, and writes its signs and the lists that go with them into a folder.
import cli
import io
import system
import ./artwork
import ./map_file
import ./plan
import ./reports

// Writes every direction sign on a campus, from a map of its corridors.
//
// Exits with 0 if every route is signed, 1 if the signs were written but there are gaps or
// unreachable rooms, 2 if the map or the command is wrong, and 3 if the files couldn't be written.
data Options {
  map: cli.File,  // the map of the campus
  out: cli.File,  // the folder for the signs and the lists
}

Options is cli.Cli { map as "MAP", out as "OUT" }

type Failure = bad_input(Text) | write_failed(Text)

data Output { name: Text, contents: Text }

fn run(map: Path, out: Path) -> u8 {
  text = io.read_text(map) catch e { fail Failure.bad_input("{e}") }
  campus = map_file.parse(text) catch e {
    fail Failure.bad_input(
      if e.line is some(line) { "line {line}: {e.message}" } else { e.message }
    )
  }

  signage = plan.make(campus)
  outputs = [
    Output { name: "faces.txt", contents: reports.faces_text(campus, signage) },
    Output { name: "faces.html", contents: artwork.page(campus, signage).into_text() },
    Output { name: "install.csv", contents: reports.installation_list(campus, signage) },
    Output { name: "gaps.csv", contents: reports.gap_list(campus, signage) },
    Output { name: "unreachable.csv", contents: reports.unreachable_list(campus, signage) },
  ]
  save(outputs, out, map) catch io.Error(e) { fail Failure.write_failed("{e}") }
  Console.print(reports.summary(signage))
  if signage.gaps.is_empty() and signage.unreachable.is_empty() { 0 } else { 1 }
}

// Every file is written on every run, even an empty list, so that none is left from an older map.
fn save(outputs: [Output], out: Path, map: Path) {
  io.make_folders(out)
  _lock = io.lock("{out}/")
  for output in outputs {
    if io.is_same_file(map, "{out}/{output.name}") {
      fail Failure.bad_input("writing {output.name} would replace the map")
    }
  }

  for output in outputs { io.save("{out}/{output.name}", output.contents) }
}

// Prints the message on standard error, with any control characters escaped, and returns the code.
fn report_error(exit_code: u8, message: Str) -> u8 {
  io.report(exit_code, "hallway-signs: {system.unquoted_line(message)}")
}

fn main() -> u8 {
  options = cli.read<Options>("hallway-signs") catch e { return cli.report(e) }
  run(options.map.path(), options.out.path()) catch failure {
    match failure {
      :bad_input(message) => report_error(2, message)
      :write_failed(message) => report_error(3, message)
    }
  }
}
