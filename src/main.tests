// These tests run the real main on a simulated machine. Those here are about what it prints and its
// exit codes. Those in cases/ use the same helpers, and have a file for each group of rules.
import server/scenarios { CommandResult, run_command, start_command }

// The hall is too tight for anything but one layout, in which the courts share two sides.
pub const two_courts = """
  hall 12 8
  court Long
    color blue
    priority 2
    margin 1
    rectangle 0 0 10 6
    circle 5 3 1
  court Square
    color red
    priority 1
    margin 1
    line 0 0 0 10
    line 6 0 6 10
    line 0 1 6 1
    line 0 9 6 9
    arc 3 5 1 0 180
  """

pub fn with_files(files: [(Str, [u8])], scene: fn()) {
  scenarios.run(main, autostart: false, files: files, scene)
}

pub fn with_hall(description: Str, scene: fn()) { with_files([("hall", description)], scene) }

// The files in plan/, apart from the hidden ones that an unfinished save leaves.
pub fn saved_files() -> Map<Text, List<u8>> {
  scenarios.main_host().edit_disk(disk => {
    disk.files.filter((path, _) => path.starts_with("plan/") and not path.starts_with("plan/."))
  })
}

test "prints where the courts went and the length to paint" with scenarios {
  stdout = """
    The hall is 12 m from west to east and 8 m from south to north. Lengths are in meters.

    Court   Color  Turned   West  South  Painted  Shared  Broken
    Long    blue       0°  1.000  1.000   38.283   0.000   0.000
    Square  red       90°  1.000  1.000   11.800  23.142   0.200

    Color  To paint
    blue     38.283
    red      11.800
    Total    50.083

    No two courts run side by side within 0.3 m.

    """
  with_hall(two_courts, () => {
    expect run_command("hall --rounds 1") == CommandResult { stdout }
  })
}

test "a court that doesn't fit is refused" with scenarios {
  with_hall(two_courts.replace("hall 12 8", "hall 12 7.999"), () => {
    expect run_command("hall") == CommandResult {
      exit_code: 1,
      stderr: "gymfloor: Long needs 12 by 8 m with its margin, but the hall is 12 by 7.999 m\n",
    }
  })
}

test "a mistake is reported with its line, and a missing file with its name" with scenarios {
  with_hall("hall 12 8\ncourt", () => {
    expect run_command("hall")
      == CommandResult { exit_code: 1, stderr: "gymfloor: hall:2: expected 'court NAME'\n" }
    expect run_command("x")
      == CommandResult { exit_code: 2, stderr: "gymfloor: \"x\": no such file or folder\n" }
    expect run_command("--help").stdout.contains("usage")
  })
}

test "a reader that goes away ends the tool with 141" with scenarios {
  with_hall(two_courts, () => {
    process = start_command("hall --rounds 1")
    process.close_output()
    expect process.wait_for_exit(1m) == 141
  })
}
