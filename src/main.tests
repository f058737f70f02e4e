// The options, and what every test of the whole program starts from. These tests run the real main
// on a simulated machine, as do those in the main_*.tests files.
import server/scenarios { CommandResult, read_file_bytes, run_command }
import ./samples { map_of }

// The options that most tests give. The smallest dome is the quickest to draw.
pub const site = "--speed 1 --limit 5 --latitude 40"
pub const usual = "{site} --radius 150"
pub const judging = "maps {usual} --passes passes.csv"

pub fn with_tool(scene: fn()) {
  scenarios.run(main, autostart: false, files: [("taken", "a file")], scene)
}

pub fn saved_maps() -> List<List<u8>?> {
  Kind.all.map(kind => read_file_bytes("maps/{kind.file_name}"))
}

test "each mount's map is saved under its own name" with scenarios {
  with_tool(() => {
    expect run_command("a/b --speed 1.5 --limit 4 --latitude -33.9 --radius 150")
      == CommandResult {}
    for (kind, name) in [(Kind.alt_az, "alt-az"), (:equatorial, "equatorial"), (:x_y, "x-y")] {
      map = map_of(kind, -33.9, 1.5, 4, radius: 150)
      expect read_file_bytes("a/b/{name}.ppm") == picture.draw(map).image.to_ppm()
    }
  })
}

test "a bad option is refused, and nothing is saved" with scenarios {
  (options, message) = each(
    ("--limit 5 --latitude 40", "--speed is needed"),
    ("--speed 0 --limit 5 --latitude 40", "--speed: has to be above 0"),
    ("--speed 1 --limit -5 --latitude 40", "--limit: has to be above 0"),
    (
      "--speed 1.0001 --limit 5 --latitude 0",
      "--speed has to be a number with at most 3 decimal places",
    ),
    ("--speed 1 --limit 5 --latitude 90.1", "--latitude: has to be from -90 to 90"),
    ("--speed 1 --limit 5 --latitude nan", "--latitude has to be a number, such as 0.5 or 1e-8"),
    ("{site} --radius 149", "--radius must be 150 to 2000"),
    ("{site} --radius 2001", "--radius must be 150 to 2000"),
    ("{site} --plot", "--plot needs --passes"),
  )
  with_tool(() => {
    expect run_command("maps {options}")
      == CommandResult { exit_code: 2, stderr: "keyhole: {message} (see --help)\n" }
    expect read_file_bytes("maps/alt-az.ppm") is none
  })
}
