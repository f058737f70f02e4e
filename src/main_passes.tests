// How the whole program reads a file of passes, and when it prints the report.
import file_details
import server/scenarios { CommandResult, main_host, run_command, write_file }
import ./main { judging, saved_maps, with_tool }
import ./mount { Latitude }
import ./sample_passes {
  at_the_zenith, near_zenith, oddly_written, readme_example, report_on, touching_the_horizon,
  warning,
}

test "--passes prints a report, whatever the speed and radius, and changes no map" with scenarios {
  set_time_limit(120s)
  with_tool(() => {
    options = "maps --speed 0.004 --limit 5 --latitude 40 --radius 151"
    write_file("passes.csv", near_zenith)
    expect run_command("{options} --passes passes.csv")
      == CommandResult { stdout: report_on(near_zenith), stderr: warning("ISS (line 1)", 2) }
    with_passes = saved_maps()
    expect run_command(options) == CommandResult {}
    expect saved_maps() == with_passes
  })
}

test "passes whose lines are close get all three maps, a report and no warning" with scenarios {
  set_time_limit(120s)
  (file, latitude) = each(
    (readme_example, 40.0),
    (oddly_written, 40.0),
    (touching_the_horizon, 40.0),
    (at_the_zenith, 90.0),
  )
  with_tool(() => {
    write_file("passes.csv", file)
    options = "--latitude {latitude} --radius 150"
    expect run_command("maps --speed 1 --limit 5 {options} --passes passes.csv")
      == CommandResult { stdout: report_on(file, Latitude(latitude)) }
    expect saved_maps().all(map => map is not none)
  })
}

test "a file of passes that's refused prints nothing, and touches no map" with scenarios {
  (file, message) = each(
    ("# Nothing\n", "the file has no pass"),
    ("# name,time,azimuth,elevation\n\n", "the file has no pass"),
    (
      "A,2027-01-07T18:00:00Z,10,20\nA,2027-01-07T18:10:00Z,190,-20\n",
      "line 2: the point is opposite the one before it",
    ),
    (
      "A,2016-12-31T23:59:59Z,10,20\nA,2016-12-31T23:59:60Z,11,20\n",
      "line 2: the time has to be like 2027-01-07T18:00:00Z, with at most 3 decimal places",
    ),
    (
      """
        A,2027-01-07T18:00:00Z,10,10
        A,2027-01-07T18:00:10Z,20,20
        A,2027-01-07T18:00:10Z,30,30
        A,2027-01-07T18:00:20Z,40,91
        """,
      "line 3: the time has to be later than the one before it",
    ),
    (
      """
        A,2027-01-07T18:00:00Z,10,10
        A,2027-01-07T18:00:10Z,20,20

        A,2027-01-07T18:00:20Z,30,30
        B,2027-01-07T18:00:30Z,40,40
        B,2027-01-07T18:00:40Z,50,50
        """,
      "line 4: a pass needs at least two lines",
    ),
  )
  with_tool(() => {
    write_file("maps/alt-az.ppm", "an old map")
    old_maps = saved_maps()
    write_file("passes.csv", file)
    expect run_command(judging) == CommandResult { exit_code: 2, stderr: "keyhole: {message}\n" }
    expect saved_maps() == old_maps
  })
}

test "a file of passes that can't be read is reported" with scenarios {
  with_tool(() => {
    expect run_command(judging)
      == CommandResult { exit_code: 2, stderr: "keyhole: \"passes.csv\": no such file or folder\n" }
    expect saved_maps().all(map => map is none)
  })
}

test "a file of passes that the user may not read isn't taken for a link" with scenarios {
  with_tool(() => {
    write_file("passes.csv", near_zenith)
    main_host().run_function(() => file_details.chmod("passes.csv", 0) catch e { panic("{e}") })
    expect run_command(judging)
      == CommandResult { exit_code: 2, stderr: "keyhole: \"passes.csv\": access is denied\n" }
  })
}

test "no report or warning is printed if the maps can't be saved" with scenarios {
  file = each(near_zenith, "Sat,2027-01-07T18:00:00Z,120,30\nSat,2027-01-07T18:00:10Z,124,34\n")
  with_tool(() => {
    write_file("passes.csv", file)
    write_file("maps", "a file")
    expect run_command(judging)
      == CommandResult { exit_code: 1, stderr: "keyhole: \"maps\": it isn't a folder\n" }
  })
}
