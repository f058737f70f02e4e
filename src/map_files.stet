// The three maps' files. They're compared with each other, so a folder must never hold the maps of
// two different runs, however those runs overlap or end.
import io
import ./mount { Kind }

// Saves what `contents` gives for each mount, in place of any old maps.
pub fn replace_all(folder: Path, contents: fn(Kind) -> List<u8>) {
  // No old map is given up until all the new ones are written, and no failure is hidden.
  claim before remove_map(_, _) {
    every kind: Kind { write_draft(kind: kind) returned _ }
  }

  claim before publish_draft(_, _) {
    every kind: Kind { remove_map(kind: kind) returned _ }
  }

  claim if succeeds {
    every kind: Kind { publish_draft(kind: kind) returned _ }
  }

  claim if succeeds {
    io.stage never failed and io.remove never failed and io.rename never failed
  }

  claim never uses files except [
    io.Folder.open_or_create,
    io.Folder.lock,
    write_draft,
    remove_map,
    publish_draft,
    remove_drafts,
  ]

  _lock = io.Folder.open_or_create(folder).lock()

  // A run that was killed may have left some.
  remove_drafts(folder)
  replace_by_drafts(folder, contents) catch e {
    // The first failure is the one to report, and the next run tries this again.
    remove_drafts(folder) catch _ {}
    fail e
  }
}

// Three files can't be replaced in one step, so all the old ones go before any new one arrives.
fn replace_by_drafts(folder: Path, contents: fn(Kind) -> List<u8>) {
  for kind in Kind.all { write_draft(folder, kind, contents(kind)) }
  for kind in Kind.all { remove_map(folder, kind) }
  for kind in Kind.all { publish_draft(folder, kind) }
}

// A failure names the map, since the user knows nothing of its draft.
fn write_draft(folder: Path, kind: Kind, ppm: [u8]) {
  path = map_path(folder, kind)
  io.stage(path, ppm, at: draft_path(folder, kind)) catch e { fail io.error(path, e.reason) }

  // A map that's read-only is refused now, because nothing would stop its removal.
  if io.exists(path) { _ = io.open_to_write(path, create: false) }
}

fn remove_map(folder: Path, kind: Kind) { io.remove(map_path(folder, kind)) }

fn publish_draft(folder: Path, kind: Kind) {
  io.rename(draft_path(folder, kind), map_path(folder, kind))
}

fn remove_drafts(folder: Path) {
  for kind in Kind.all { io.remove(draft_path(folder, kind)) }
}

fn map_path(folder: Path, kind: Kind) -> Path { "{folder}/{kind.file_name}" }
fn draft_path(folder: Path, kind: Kind) -> Path { "{folder}/.{kind.file_name}.draft" }
