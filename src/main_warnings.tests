// The warnings that the whole program prints for lines that are far apart.
import server/scenarios { CommandResult, run_command, write_file }
import ./main { judging, with_tool }
import ./random_passes { Track }
import ./sample_passes { report_on, too_few_lines, two_passes, warning }

test "a pass with too few lines gets a warning" with scenarios {
  with_tool(() => {
    write_file("passes.csv", too_few_lines)
    expect run_command(judging)
      == CommandResult { stdout: report_on(too_few_lines), stderr: warning("ISS (line 1)", 2) }
  })
}

test "two passes get a warning unless there's a blank line between them" with scenarios {
  set_time_limit(120s)
  (file, warned) = each((two_passes(""), warning("ISS (line 1)", 3)), (two_passes("\n"), ""))
  with_tool(() => {
    write_file("passes.csv", file)
    expect run_command(judging) == CommandResult { stdout: report_on(file), stderr: warned }
  })
}

test "each pass is warned of its first hop of more than 10°, anywhere on the sky" (
  first: Track,
  more: List<Track>,
) with scenarios {
  set_time_limit(120s)
  file = random_passes.file_of([first] + more)
  expected = file.far_lines.map(((heading, line)) => warning(heading, line)).join("")
  with_tool(() => {
    write_file("passes.csv", file.text)
    ended = run_command(judging)
    expect (ended.exit_code, ended.stderr) == (0, expected)
  })
}
