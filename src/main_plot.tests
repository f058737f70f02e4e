// What --plot adds to the maps that the whole program saves.
import server/scenarios { CommandResult, run_command, write_file }
import ./main { judging, saved_maps, site, with_tool }
import ./mount { Latitude }
import ./sample_passes {
  crossing, fast_and_parked, from_the_pole, hidden, report_on, rising, warning,
}

// Counts the pixels of one color in each saved map.
fn counts_of(rgb: [u8]) -> List<Int> {
  saved_maps().map(saved => {
    ppm = saved else panic("it was saved")
    header_end = ppm.find_bytes("\n255\n") else panic("it has a header")
    ppm[header_end + 5..].chunks(3).filter(pixel => pixel == rgb).size
  })
}

fn pink_counts() -> List<Int> { counts_of([255, 120, 255]) }

// A swatch is 20 by 17 of the font's cells, each of which is `cell` pixels wide.
fn swatch_area(cell: Int) -> Int { 20 * 17 * cell * cell }

test "--plot puts dots on all three maps, and doesn't change the report" with scenarios {
  set_time_limit(120s)
  with_tool(() => {
    command = "maps {site} --passes passes.csv"
    write_file("passes.csv", crossing)
    printed = CommandResult { stdout: report_on(crossing), stderr: warning("ISS (line 1)", 2) }
    expect run_command("{command} --plot") == printed
    expect pink_counts() == [3 * 9 + swatch_area(2); 3]
    expect run_command(command) == printed
    expect pink_counts() == [0; 3]
  })
}

test "--plot has a dot for each line that's up, in every pass" with scenarios {
  set_time_limit(120s)
  (file, latitude, radius, warned, pink) = each(
    (rising, 40.0, 150, warning("Rising (line 1)", 3), 4 + 9 + swatch_area(1)),
    (hidden, 40.0, 150, warning("Hidden (line 1)", 2), swatch_area(1)),
    (fast_and_parked, -33.9, 301, warning("Fast (line 1)", 2), 3 * 25 + swatch_area(2)),
  )
  with_tool(() => {
    write_file("passes.csv", file)
    options = "--latitude {latitude} --radius {radius}"
    expect run_command("maps --speed 1 --limit 5 {options} --passes passes.csv --plot")
      == CommandResult { stdout: report_on(file, Latitude(latitude)), stderr: warned }
    expect pink_counts() == [pink; 3]
  })
}

test "a dot on the celestial pole leaves its white pixel and the three red ones" with scenarios {
  set_time_limit(120s)
  with_tool(() => {
    write_file("passes.csv", from_the_pole)
    expect run_command("maps --speed 0.01 --limit 2 --latitude 40 --passes passes.csv --plot")
      == CommandResult { stdout: report_on(from_the_pole, limit: 2) }
    expect counts_of([0xd7, 0x26, 0x3d])[1] == 3 + swatch_area(2)
    expect counts_of([255, 255, 255])[1] == 1 + swatch_area(2)
    expect pink_counts() == [18, 18 - 4, 18].map(dots => dots + swatch_area(2))
  })
}

test "--plot touches no map if the file of passes is refused" with scenarios {
  with_tool(() => {
    write_file("passes.csv", "ISS,2027-01-07T18:00:00Z,90,45\nISS,2027-01-07T18:00:40Z,140,91\n")
    expect run_command("{judging} --plot") == CommandResult {
      exit_code: 2,
      stderr: "keyhole: line 2: the elevation has to be a number from -90 to 90\n",
    }

    expect saved_maps().all(map => map is none)
  })
}
