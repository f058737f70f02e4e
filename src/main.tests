// These tests run the real main on a simulated machine.
import file_details
import server/scenarios {
  CommandResult, check_concurrent, main_host, read_file_bytes, run_command, set_disk_fault,
  write_file,
}
import ./pass_model { toward }
import ./sample_passes {
  crossing, fast_and_parked, from_the_pole, hidden, near_zenith, report_on, rising, too_few_lines,
  two_passes, warning,
}
import ./samples { map_of }

fn with_tool(scene: fn()) {
  scenarios.run(main, autostart: false, files: [("taken", "a file")], scene)
}

test "each mount's map is saved under its own name" with scenarios {
  with_tool(() => {
    expect run_command("a/b --speed 1.5 --limit 4 --latitude -33.9 --radius 150")
      == CommandResult {}
    for (kind, name) in [(Kind.alt_az, "alt-az"), (:equatorial, "equatorial"), (:x_y, "x-y")] {
      map = map_of(kind, -33.9, 1.5, 4, radius: 150)
      expect read_file_bytes("a/b/{name}.ppm") == picture.draw(map).image.to_ppm()
    }
  })
}

test "a bad option is refused, and nothing is saved" with scenarios {
  (options, message) = each(
    ("--limit 5 --latitude 40", "--speed is needed"),
    ("--speed 0 --limit 5 --latitude 40", "--speed: has to be above 0"),
    ("--speed 1 --limit -5 --latitude 40", "--limit: has to be above 0"),
    (
      "--speed 1.0001 --limit 5 --latitude 0",
      "--speed has to be a number with at most 3 decimal places",
    ),
    ("--speed 1 --limit 5 --latitude 90.1", "--latitude: has to be from -90 to 90"),
    ("--speed 1 --limit 5 --latitude nan", "--latitude has to be a number, such as 0.5 or 1e-8"),
    ("--speed 1 --limit 5 --latitude 40 --radius 2001", "--radius must be 150 to 2000"),
    ("--speed 1 --limit 5 --latitude 40 --plot", "--plot needs --passes"),
  )
  with_tool(() => {
    expect run_command("maps {options}")
      == CommandResult { exit_code: 2, stderr: "keyhole: {message} (see --help)\n" }
    expect read_file_bytes("maps/alt-az.ppm") is none
  })
}

test "a folder that can't be made is reported" with scenarios {
  with_tool(() => {
    expect run_command("taken --speed 1 --limit 5 --latitude 40")
      == CommandResult { exit_code: 1, stderr: "keyhole: \"taken\": it isn't a folder\n" }
  })
}

test "a map that can't be saved is reported" with scenarios {
  name = each("alt-az", "equatorial", "x-y")
  with_tool(() => {
    write_file("maps/{name}.ppm/in-the-way", "")
    expect run_command("maps --speed 1 --limit 5 --latitude 40 --radius 150")
      == CommandResult { exit_code: 1, stderr: "keyhole: \"maps/{name}.ppm\": it's a folder\n" }
  })
}

test "the maps are saved in their folder however it's spelled, even if it's new" with scenarios {
  set_time_limit(120s)
  (spelling, folder) = each(
    ("maps/.", "maps/"),
    ("./.", ""),
    ("old/.", "old/"),
    ("a/./b/./.", "a/b/"),
    ("maps//.", "maps/"),
    ("maps/./", "maps/"),
    ("old/../.", ""),
  )
  with_tool(() => {
    write_file("old/alt-az.ppm", "an old map")
    expect run_command("{spelling} --speed 1 --limit 5 --latitude 40 --radius 150")
      == CommandResult {}
    for kind in Kind.all {
      expect read_file_bytes("{folder}{kind.file_name}")?.starts_with("P6") == true
    }
  })
}

test "a full disk is reported, and leaves the old map whole" with scenarios {
  with_tool(() => {
    write_file("maps/alt-az.ppm", "an old map")
    set_disk_fault(:full)
    expect run_command("maps --speed 1 --limit 5 --latitude 40 --radius 150")
      == CommandResult { exit_code: 1, stderr: "keyhole: \"maps/alt-az.ppm\": the disk is full\n" }
    expect read_file_bytes("maps/alt-az.ppm")?.utf8() == "an old map"
  })
}

test "two runs at once leave the maps of just one of them" with scenarios {
  set_time_limit(120s)
  with_tool(
    () => check_concurrent(
      "maps --speed 1 --limit 5 --latitude 40 --radius 150",
      "maps --speed 2 --limit 3 --latitude 10 --radius 150",
    )
  )
}

fn saved_maps() -> List<List<u8>?> {
  Kind.all.map(kind => read_file_bytes("maps/{kind.file_name}"))
}

test "a disk that fills up partway leaves all three old maps" with scenarios {
  with_tool(() => {
    expect run_command("maps --speed 1 --limit 5 --latitude 40 --radius 150") == CommandResult {}
    old_maps = saved_maps()

    // There's room for the first new map, which is a little wider than the old one, but no more.
    size = old_maps[0]?.size else panic("it was saved")
    main_host().edit_disk(disk => { disk.free_bytes = size + 10_000 })
    expect run_command("maps --speed 1 --limit 50 --latitude 40 --radius 150") == CommandResult {
      exit_code: 1,
      stderr: "keyhole: \"maps/equatorial.ppm\": the disk is full\n",
    }

    expect saved_maps() == old_maps
  })
}

const judging = "maps --speed 1 --limit 5 --latitude 40 --radius 150 --passes passes.csv"

test "--passes prints a report, whatever the speed and radius, and changes no map" with scenarios {
  set_time_limit(120s)
  with_tool(() => {
    options = "maps --speed 0.004 --limit 5 --latitude 40 --radius 151"
    write_file("passes.csv", near_zenith)
    expect run_command("{options} --passes passes.csv")
      == CommandResult { stdout: report_on(near_zenith), stderr: warning("ISS (line 1)", 2) }
    with_passes = saved_maps()
    expect run_command(options) == CommandResult {}
    expect saved_maps() == with_passes
  })
}

test "a file of passes that's refused prints nothing, and touches no map" with scenarios {
  (file, message) = each(
    ("# Nothing\n", "the file has no pass"),
    (
      """
        A,2027-01-07T18:00:00Z,10,10
        A,2027-01-07T18:00:10Z,20,20
        A,2027-01-07T18:00:10Z,30,30
        A,2027-01-07T18:00:20Z,40,91
        """,
      "line 3: the time has to be later than the one before it",
    ),
    (
      """
        A,2027-01-07T18:00:00Z,10,10
        A,2027-01-07T18:00:10Z,20,20

        A,2027-01-07T18:00:20Z,30,30
        B,2027-01-07T18:00:30Z,40,40
        B,2027-01-07T18:00:40Z,50,50
        """,
      "line 4: a pass needs at least two lines",
    ),
  )
  with_tool(() => {
    write_file("maps/alt-az.ppm", "an old map")
    old_maps = saved_maps()
    write_file("passes.csv", file)
    expect run_command(judging) == CommandResult { exit_code: 2, stderr: "keyhole: {message}\n" }
    expect saved_maps() == old_maps
  })
}

test "a file of passes that can't be read is reported" with scenarios {
  with_tool(() => {
    expect run_command(judging)
      == CommandResult { exit_code: 2, stderr: "keyhole: \"passes.csv\": no such file or folder\n" }
    expect saved_maps().all(map => map is none)
  })
}

test "a file of passes that the user may not read isn't taken for a link" with scenarios {
  with_tool(() => {
    write_file("passes.csv", near_zenith)
    main_host().run_function(() => file_details.chmod("passes.csv", 0) catch e { panic("{e}") })
    expect run_command(judging)
      == CommandResult { exit_code: 2, stderr: "keyhole: \"passes.csv\": access is denied\n" }
  })
}

test "no report or warning is printed if the maps can't be saved" with scenarios {
  with_tool(() => {
    write_file("passes.csv", near_zenith)
    write_file("maps", "a file")
    expect run_command(judging)
      == CommandResult { exit_code: 1, stderr: "keyhole: \"maps\": it isn't a folder\n" }
  })
}

// Counts the pixels of one color in each saved map.
fn counts_of(rgb: [u8]) -> List<Int> {
  saved_maps().map(saved => {
    ppm = saved else panic("it was saved")
    header_end = ppm.find_bytes("\n255\n") else panic("it has a header")
    ppm[header_end + 5..].chunks(3).filter(pixel => pixel == rgb).size
  })
}

fn pink_counts() -> List<Int> { counts_of([255, 120, 255]) }

// A swatch is 20 by 17 of the font's dots, each of which is `dot` pixels wide.
fn swatch_area(dot: Int) -> Int { 20 * 17 * dot * dot }

test "--plot puts dots on all three maps, and doesn't change the report" with scenarios {
  set_time_limit(120s)
  with_tool(() => {
    command = "maps --speed 1 --limit 5 --latitude 40 --passes passes.csv"
    write_file("passes.csv", crossing)
    printed = CommandResult { stdout: report_on(crossing), stderr: warning("ISS (line 1)", 2) }
    expect run_command("{command} --plot") == printed
    expect pink_counts() == [3 * 9 + swatch_area(2); 3]
    expect run_command(command) == printed
    expect pink_counts() == [0; 3]
  })
}

test "--plot has a dot for each line that's up, in every pass" with scenarios {
  set_time_limit(120s)
  (file, latitude, radius, warned, pink) = each(
    (rising, 40.0, 150, warning("Rising (line 1)", 3), 4 + 9 + swatch_area(1)),
    (hidden, 40.0, 150, warning("Hidden (line 1)", 2), swatch_area(1)),
    (fast_and_parked, -33.9, 301, warning("Fast (line 1)", 2), 3 * 25 + swatch_area(2)),
  )
  with_tool(() => {
    write_file("passes.csv", file)
    options = "--latitude {latitude} --radius {radius}"
    expect run_command("maps --speed 1 --limit 5 {options} --passes passes.csv --plot")
      == CommandResult { stdout: report_on(file, Latitude(latitude)), stderr: warned }
    expect pink_counts() == [pink; 3]
  })
}

test "a dot on the celestial pole leaves its white pixel and the three red ones" with scenarios {
  set_time_limit(120s)
  with_tool(() => {
    write_file("passes.csv", from_the_pole)
    expect run_command("maps --speed 0.01 --limit 2 --latitude 40 --passes passes.csv --plot")
      == CommandResult { stdout: report_on(from_the_pole, limit: 2) }
    expect counts_of([0xd7, 0x26, 0x3d])[1] == 3 + swatch_area(2)
    expect counts_of([255, 255, 255])[1] == 1 + swatch_area(2)
    expect pink_counts() == [18, 18 - 4, 18].map(dots => dots + swatch_area(2))
  })
}

test "--plot touches no map if the file of passes is refused" with scenarios {
  with_tool(() => {
    write_file("passes.csv", "ISS,2027-01-07T18:00:00Z,90,45\nISS,2027-01-07T18:00:40Z,140,91\n")
    expect run_command("{judging} --plot") == CommandResult {
      exit_code: 2,
      stderr: "keyhole: line 2: the elevation has to be a number from -90 to 90\n",
    }

    expect saved_maps().all(map => map is none)
  })
}

test "a pass with too few lines gets a warning" with scenarios {
  with_tool(() => {
    write_file("passes.csv", too_few_lines)
    expect run_command(judging)
      == CommandResult { stdout: report_on(too_few_lines), stderr: warning("ISS (line 1)", 2) }
  })
}

test "two passes get a warning unless there's a blank line between them" with scenarios {
  set_time_limit(120s)
  (file, warned) = each((two_passes(""), warning("ISS (line 1)", 3)), (two_passes("\n"), ""))
  with_tool(() => {
    write_file("passes.csv", file)
    expect run_command(judging) == CommandResult { stdout: report_on(file), stderr: warned }
  })
}

// A line of a file, by how far it is from the one before it, and in which direction.
data Hop { length: Length, heading: u8, follows_comment: Bool }

table Length | degrees: F64 {
  still      | 0.0
  short      | 3.0
  just_under | 9.99999
  just_over  | 10.00001
  long       | 60.0
  longest    | 179.0
}

data Track { azimuth: pass.Azimuth, elevation: dome.Elevation, first: Hop, more: List<Hop> }

// Returns the azimuth and elevation at the end of a hop.
fn after_hop(azimuth: F64, elevation: F64, hop: Hop) -> (F64, F64) {
  (length, heading) = (hop.length.degrees.to_radians(), F64(hop.heading))
  up = toward(azimuth, elevation + 90.0)
  sideways = toward(azimuth + 90.0, 0.0)
  end = toward(azimuth, elevation) * length.cos()
    + (up * heading.cos() + sideways * heading.sin()) * length.sin()
  (180.0 + (-end.x).atan2(-end.y).to_degrees(), end.z.atan2(end.x.hypot(end.y)).to_degrees())
}

test "each pass is warned of its first hop of more than 10°, anywhere on the sky" (
  first: Track,
  more: List<Track>,
) with scenarios {
  set_time_limit(120s)
  var lines = List<Text>(), expected = ""
  for index, track in [first] + more {
    // A pass begins with a blank line or a new name, by turns.
    name = "Sat {index / 2}"
    if index % 2 == 1 { lines.push("") }
    var azimuth: F64 = track.azimuth, elevation: F64 = track.elevation, far_line: Int? = none
    lines.push("{name},{Moment.from_seconds(lines.size)},{azimuth},{elevation}")
    heading = "{name} (line {lines.size})"
    for hop in [track.first] + track.more {
      if hop.follows_comment { lines.push("# A comment") }
      (azimuth, elevation) = after_hop(azimuth, elevation, hop)
      lines.push("{name},{Moment.from_seconds(lines.size)},{azimuth},{elevation}")
      if far_line is none and hop.length.degrees > 10.0 { far_line = lines.size }
    }

    if far_line is some(line) { expected.add(warning(heading, line)) }
  }

  with_tool(() => {
    write_file("passes.csv", lines.join("\n"))
    ended = run_command(judging)
    expect (ended.exit_code, ended.stderr) == (0, expected)
  })
}
