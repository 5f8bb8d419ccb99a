// What a run saves, removes and leaves alone.
import codec
import server/scenarios {
  CommandResult, check_concurrent, read_file, read_file_bytes, run_command, write_file,
}
import ../main { saved_files, two_courts, with_files, with_hall }

test "saves the plan, the summary and a sheet for each color" with scenarios {
  with_hall(two_courts, () => {
    result = run_command("hall --rounds 1 --out plans/gym")
    expect result.exit_code == 0 and read_file("plans/gym/summary.txt") == result.stdout
    expect read_file("plans/gym/plan.svg") is some(svg) and svg.contains(">11.800 m of red")
    expect read_file("plans/gym/taping-red.txt") is some(red) and red.contains("To paint: 11.800 m")
    expect read_file("plans/gym/taping-blue.txt") is some(blue)
      and blue.contains("To paint: 38.283 m")
  })
}

test "a sheet for a color that's no longer used is removed, and nothing else" with scenarios {
  with_hall(two_courts, () => {
    expect run_command("hall --rounds 1 --out .").exit_code == 0
    write_file("taping-notes.txt", "mine")
    write_file("taping-green.txt", two_courts.replace("red", "#00AAFF"))
    expect run_command("taping-green.txt --rounds 1 --out .").exit_code == 0
    expect read_file("taping-red.svg") is none and read_file("taping-00aaff.svg") is not none
    expect read_file("taping-red.txt") is none and read_file("taping-00aaff.txt") is not none
    expect read_file("taping-notes.txt") == "mine" and read_file("taping-green.txt") is not none
  })
}

test "a file of the user's isn't removed because its name spells a color code" with scenarios {
  with_hall(two_courts, () => {
    name = each("taping-270107.txt", "taping-facade.svg")
    notes = each("mine", "Taping sheet for", "Taping sheet for the old hall")
    write_file(name, notes)
    expect run_command("hall --rounds 0 --out .").exit_code == 0
    expect read_file(name) == notes
  })
}

test "any file that no run wrote, and that isn't being saved, is left as it was" (
  code: [u8; 3],
  contents: List<u8>,
) with scenarios {
  word = each(codec.hex(code), "green")
  name = "taping-{word}.{each("txt", "svg", "txt/inside")}"
  with_files([("hall", two_courts), (name, "")], () => {
    write_file(name, contents)
    expect run_command("hall --rounds 0 --out .").exit_code == 0
    expect read_file_bytes(name) == contents
  })
}

test "the description is never written over" with scenarios {
  with_hall("", () => {
    write_file("summary.txt", two_courts)
    expect run_command("summary.txt --rounds 1 --out .") == CommandResult {
      exit_code: 3,
      stderr: "gymfloor: \"summary.txt\" would replace the description, so choose another folder\n",
    }

    expect read_file("summary.txt") == two_courts and read_file("plan.svg") is none
  })
}

test "a refused description leaves an earlier plan as it was" with scenarios {
  with_hall(two_courts, () => {
    summary = run_command("hall --rounds 1 --out plan").stdout
    sheet = read_file("plan/taping-red.txt") else panic("it was saved")
    write_file("hall", two_courts.replace("hall 12 8", each("hall 12 7.999", "hall 12")))
    expect run_command("hall --out plan").exit_code == 1
    expect read_file("plan/summary.txt") == summary and read_file("plan/taping-red.txt") == sheet
  })
}

test "two runs that save in one folder act as if one ran after the other" with scenarios {
  court = "hall 4 4\ncourt A\npriority 1\nmargin 0\nline 0 0 1 0\ncolor"
  with_hall("{court} red", () => {
    write_file("other", "{court} blue")
    check_concurrent("hall --rounds 0 --out plan", "other --rounds 0 --out plan")
  })
}

test "a save that fails doesn't leave the old summary beside the new plan" with scenarios {
  with_hall(two_courts, () => {
    expect run_command("hall --rounds 0 --out plan").exit_code == 0
    old_plan = read_file("plan/plan.svg")
    old_summary = read_file("plan/summary.txt")
    write_file("hall", two_courts.replace("red", "green"))
    good_changes = each(0..30)
    scenarios.main_host().edit_disk(disk => { disk.failing_changes = [good_changes] })
    _ = run_command("hall --rounds 0 --out plan")
    expect read_file("plan/plan.svg") == old_plan or read_file("plan/summary.txt") != old_summary
  })
}

test "whatever stops a save, the files that are left are all of one plan" with scenarios {
  court = "hall 4 4\ncourt A\npriority 1\nmargin 0"
  with_hall("{court}\ncolor red\nline 0 0 1 0", () => {
    command = "hall --rounds 0 --out plan"
    expect run_command(command).exit_code == 0
    earlier = saved_files()
    write_file("hall", "{court}\ncolor {each("red", "blue")}\nline 0 0 2 0")
    result = simulate(() => run_command(command))
    left = saved_files()

    expect run_command(command).exit_code == 0
    later = saved_files()
    expect earlier.size == 4 and later.size == 4
    expect [earlier, later].any(files => left.all((path, contents) => files.get(path) == contents))
    if result.exit_code == 0 { expect left == later }
  })
}
