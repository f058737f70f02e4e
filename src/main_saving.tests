// How the whole program saves its maps, and what it says when it can't.
import server/scenarios {
  CommandResult, check_concurrent, main_host, read_file_bytes, run_command, set_disk_fault,
  write_file,
}
import ./main { saved_maps, site, usual, with_tool }
import ./mount { Kind }

test "a folder that can't be made is reported" with scenarios {
  with_tool(() => {
    expect run_command("taken {site}")
      == CommandResult { exit_code: 1, stderr: "keyhole: \"taken\": it isn't a folder\n" }
  })
}

test "a map that can't be saved is reported" with scenarios {
  name = each("alt-az", "equatorial", "x-y")
  with_tool(() => {
    write_file("maps/{name}.ppm/in-the-way", "")
    expect run_command("maps {usual}")
      == CommandResult { exit_code: 1, stderr: "keyhole: \"maps/{name}.ppm\": it's a folder\n" }
  })
}

test "the maps are saved in their folder however it's spelled, even if it's new" with scenarios {
  set_time_limit(120s)
  (spelling, folder) = each(
    ("maps/.", "maps/"),
    ("./.", ""),
    ("old/.", "old/"),
    ("a/./b/./.", "a/b/"),
    ("maps//.", "maps/"),
    ("maps/./", "maps/"),
    ("old/../.", ""),
  )
  with_tool(() => {
    write_file("old/alt-az.ppm", "an old map")
    expect run_command("{spelling} {usual}") == CommandResult {}
    for kind in Kind.all {
      expect read_file_bytes("{folder}{kind.file_name}")?.starts_with("P6") == true
    }
  })
}

test "a full disk is reported, and leaves the old map whole" with scenarios {
  with_tool(() => {
    write_file("maps/alt-az.ppm", "an old map")
    set_disk_fault(:full)
    expect run_command("maps {usual}")
      == CommandResult { exit_code: 1, stderr: "keyhole: \"maps/alt-az.ppm\": the disk is full\n" }
    expect read_file_bytes("maps/alt-az.ppm")?.utf8() == "an old map"
  })
}

test "two runs at once leave the maps of just one of them" with scenarios {
  set_time_limit(120s)
  with_tool(
    () => check_concurrent("maps {usual}", "maps --speed 2 --limit 3 --latitude 10 --radius 150")
  )
}

test "a disk that fills up partway leaves all three old maps" with scenarios {
  with_tool(() => {
    expect run_command("maps {usual}") == CommandResult {}
    old_maps = saved_maps()

    // There's room for the first new map, which is a little wider than the old one, but no more.
    size = old_maps[0]?.size else panic("it was saved")
    main_host().edit_disk(disk => { disk.free_bytes = size + 10_000 })
    expect run_command("maps --speed 1 --limit 50 --latitude 40 --radius 150") == CommandResult {
      exit_code: 1,
      stderr: "keyhole: \"maps/equatorial.ppm\": the disk is full\n",
    }

    expect saved_maps() == old_maps
  })
}
