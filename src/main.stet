// gymfloor HALL [--out FOLDER] [--rounds N]
import cli
import io
import system
import ./description
import ./documents
import ./floors { Floor }
import ./halls { Court, Hall, Position }
import ./layouts { Layout, Misplacement }
import ./search
import ./shapes { Point }
import ./summary
import ./units { brief }

// Lays several sports courts on one hall floor, and prints the length to paint.
data Options {
  hall: cli.File,      // the description of the hall and its courts
  out: cli.File?,      // save the plan and the taping sheets in this folder
  rounds: Size = 100,  // how long to search for a better layout
}

Options is cli.Cli {
  hall as "HALL", out as "-o --out FOLDER", rounds as "--rounds N"
}

claim never uses files except [files.read, documents.save]

// The ways that a run can fail. Each one holds the message for the user.
type Failure = bad_description(Text) | read_failed(Text) | write_failed(Text)

fn read_hall(file: cli.File) -> Hall {
  text = io.read_text(file.path()) catch e { fail Failure.read_failed("{e}") }
  description.parse(text) catch e {
    place = if e.line_number is some(number) { "{file.text()}:{number}" } else { "{file.text()}" }
    fail Failure.bad_description("{place}: {e.message}")
  }
}

fn lay_out(hall: Hall, rounds: Size) -> Layout {
  search.find_layout(hall, rounds) catch e {
    fail Failure.bad_description(match e {
      search.TooLarge(found) => too_large(hall, hall.courts[found.court], found.fitting)
      search.Misplaced(found) => misplaced(hall, hall.courts[found.court], found.reason)
    })
  }
}

fn too_large(hall: Hall, court: Court, fitting: Int) -> Text {
  if fitting > 0 {
    return "only {fitting} of {court.count} {court.name} courts fit the hall"
  }

  needed = layouts.room_needed(hall, court)
  "{court.name} needs {dimensions(needed)} with its margin, but the hall is {dimensions(hall.size)}"
}

fn misplaced(hall: Hall, court: Court, reason: Misplacement) -> Text {
  match reason {
    :near_wall(position) => {
      room = brief(layouts.clearance(hall, court))
      "{court.name} doesn't fit {at(position)}, since its lines have to be {room} m inside the walls"
    }
    :mixed_turns(a, b) => "the {court.name} courts {at(a)} and {at(b)} have to have the same turn"
    :out_of_line(a, b) => {
      room = brief(court.between)
      "the {court.name} courts {at(a)} and {at(b)} have to stand in rows and columns, at least {room} m apart"
    }
  }
}

// A position, as the description gives it.
fn at(position: Position) -> Text {
  place = "at {brief(position.corner.x)} {brief(position.corner.y)}"
  if position.turn == :unturned { place } else { "{place} {brief(position.turn.angle)}" }
}

fn dimensions(size: Point) -> Text { "{brief(size.x)} by {brief(size.y)} m" }

fn run(options: Options) {
  claim before documents.save(_, _, description) { description == options.hall.path() }

  layout = lay_out(read_hall(options.hall), options.rounds)
  floor = Floor.of(layout)
  if options.out is some(folder) {
    documents.save(folder.path(), documents.of(layout, floor), options.hall.path()) catch e {
      fail Failure.write_failed("{e}")
    }
  }

  io.with_stdout(add => add(summary.text(layout, floor))) catch e {
    fail Failure.write_failed("the output is incomplete: {e.text()}")
  }
}

// Prints the message on standard error, with any control characters escaped, and returns the code.
fn report_error(exit_code: u8, message: Str) -> u8 {
  io.report(exit_code, "gymfloor: {system.unquoted_line(message)}")
}

fn main() -> u8 {
  options = cli.read<Options>("gymfloor") catch e { return cli.report(e) }
  run(options) catch failure {
    return match failure {
      :bad_description(message) => report_error(1, message)
      :read_failed(message) => report_error(2, message)
      :write_failed(message) => report_error(3, message)
    }
  }

  0
}
