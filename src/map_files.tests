// These tests save a few bytes for each map, so that there's time to try every fault.
import file_details
import server/scenarios { CommandResult, main_host, read_file, run_command }

// Stands in for main. Each map holds the run's name, which is its argument, and the mount's.
fn save_named_maps() -> u8 {
  [run] = Env.args() else panic("a run has a name")
  replace_all("maps", kind => concat(["{run} {kind.name}"])) catch e { return io.report(1, "{e}") }
  0
}

fn with_old_maps(scene: fn()) {
  scenarios.run(save_named_maps, autostart: false, () => {
    expect run_command("old") == CommandResult {}
    scene()
  })
}

// Returns each file in the folder, hidden or not, with what it holds.
fn saved_files() -> List<(Text, Text?)> {
  paths = main_host().edit_disk(disk => disk.files.keys()).filter(path => path.starts_with("maps/"))
  paths.sorted().map(path => (path, read_file(path)))
}

fn maps_of(run: Str) -> List<(Text, Text?)> {
  [
    ("maps/alt-az.ppm", "{run} alt_az"),
    ("maps/equatorial.ppm", "{run} equatorial"),
    ("maps/x-y.ppm", "{run} x_y"),
  ]
}

test "a disk that fills up partway leaves all three old maps, and no draft" with scenarios {
  (room, name) = each((5, "alt-az"), (15, "equatorial"), (25, "x-y"))
  with_old_maps(() => {
    main_host().edit_disk(disk => { disk.free_bytes = room })
    expect run_command("new")
      == CommandResult { exit_code: 1, stderr: "\"maps/{name}.ppm\": the disk is full\n" }
    expect saved_files() == maps_of("old")
  })
}

test "a read-only map is refused, and all three old maps stay" with scenarios {
  name = each("alt-az", "equatorial", "x-y")
  with_old_maps(() => {
    main_host()
      .run_function(() => file_details.chmod("maps/{name}.ppm", 0o444) catch e { panic("{e}") })
    expect run_command("new")
      == CommandResult { exit_code: 1, stderr: "\"maps/{name}.ppm\": access is denied\n" }
    expect saved_files() == maps_of("old")
  })
}

test "however a run ends, the folder never has a new map beside an old one" with scenarios {
  with_old_maps(() => {
    ended = simulate(() => run_command("new"))
    maps = saved_files().filter(((path, _)) => not path.starts_with("maps/."))
    expect ["old", "new"].any(run => maps.all(map => maps_of(run).has(map)))
    if ended.exit_code == 0 { expect saved_files() == maps_of("new") }

    // Nothing that it left gets in the way of the next run, or outlasts it.
    expect run_command("next") == CommandResult {}
    expect saved_files() == maps_of("next")
  })
}
