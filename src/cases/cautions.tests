// The near-parallels and warnings at the end of the summary.
import server/scenarios { run_command }
import ../main { with_hall }

test "says when lines can't be kept apart" with scenarios {
  description = """
    hall 12 2.05
    court Wide
      color blue
      priority 2
      margin 1
      line 0 0 10 0
      line 0 0.05 10 0.05
    court Narrow
      color red
      priority 1
      margin 1.02
      line 0 0 8 0
      line 0 0.01 1 0.01
    """
  with_hall(description, () => {
    stdout = run_command("hall --rounds 1").stdout
    expect stdout.contains("  Narrow and Wide, for 8.000 m around (6.000, 1.020)\n")
    expect stdout.contains(
      "Warning: a higher line leaves Narrow unpainted for 8.000 m around (6.000, 1.020)\n"
    )
  })
}
