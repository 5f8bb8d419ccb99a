// gymfloor HALL [--out FOLDER] [--rounds N]
import cli
import io
import system
import ./description
import ./floors { Floor }
import ./halls { Hall }
import ./layouts { Layout }
import ./plan
import ./search
import ./shapes { Point }
import ./summary
import ./units { brief }

// Lays several sports courts on one hall floor, and prints the length to paint.
data Options {
  hall: cli.File,      // the description of the hall and its courts
  out: cli.File?,      // save the plan and the taping sheets in this folder
  rounds: Size = 100,  // how long to search for a better layout
}

Options is cli.Cli {
  hall as "HALL", out as "-o --out FOLDER", rounds as "--rounds N"
}

// The ways that a run can fail. Each one holds the message for the user.
type Failure = bad_description(Text) | read_failed(Text) | write_failed(Text)

fn read_hall(file: cli.File) -> Hall {
  text = io.read_text(file.path()) catch e { fail Failure.read_failed("{e}") }
  description.parse(text) catch e {
    place = if e.line_number is some(number) { "{file.text()}:{number}" } else { "{file.text()}" }
    fail Failure.bad_description("{place}: {e.message}")
  }
}

fn lay_out(hall: Hall, rounds: Size) -> Layout {
  search.find_layout(hall, rounds) catch e {
    court = hall.courts[e.court]
    needed = layouts.room_needed(hall, court)
    fail Failure.bad_description(
      "{court.name} needs {dimensions(needed)} with its margin, but the hall is {dimensions(hall.size)}"
    )
  }
}

fn dimensions(size: Point) -> Text { "{brief(size.x)} by {brief(size.y)} m" }

data Document { name: Text, text: Text }

fn documents(layout: Layout, floor: Floor) -> List<Document> {
  [
    Document { name: "plan.svg", text: plan.svg(layout, floor) },
    Document { name: "summary.txt", text: summary.text(layout, floor) },
  ]
}

fn save(folder: Path, files: [Document], description_path: Path) {
  for file in files {
    if io.is_same_file("{folder}/{file.name}", description_path) {
      fail Failure.write_failed(
        "{file.name} would replace the description, so choose another folder"
      )
    }
  }

  io.make_folders(folder)
  for file in files { io.save("{folder}/{file.name}", file.text) }
}

fn run(options: Options) {
  layout = lay_out(read_hall(options.hall), options.rounds)
  floor = Floor.of(layout)
  if options.out is some(folder) {
    save(folder.path(), documents(layout, floor), options.hall.path()) catch io.Error(e) {
      fail Failure.write_failed("{e}")
    }
  }

  io.with_stdout(add => add(summary.text(layout, floor))) catch e {
    fail Failure.write_failed("the output is incomplete: {e.text()}")
  }
}

// Prints the message on standard error, with any control characters escaped, and returns the code.
fn report_error(exit_code: u8, message: Str) -> u8 {
  io.report(exit_code, "gymfloor: {system.unquoted_line(message)}")
}

fn main() -> u8 {
  options = cli.read<Options>("gymfloor") catch e { return cli.report(e) }
  run(options) catch failure {
    return match failure {
      :bad_description(message) => report_error(1, message)
      :read_failed(message) => report_error(2, message)
      :write_failed(message) => report_error(3, message)
    }
  }

  0
}
