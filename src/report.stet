// The text that says which passes each mount keeps up with, and the warnings that go with it.
import ./mount { Kind, Latitude, Mount }
import ./pass { Pass, far_degrees }
import ./rates { Speed }
import ./verdict { Verdict }

pub fn write(passes: [Pass], latitude: Latitude, limit: Speed) -> Text {
  mounts = Kind.all.map(kind => Mount(kind, latitude))
  var text = "", risen = 0, kept_up = List.filled(mounts.size, 0)
  for track in passes {
    text.add("{heading(track)}\n")
    if not track.rises() {
      text.add("  never rises\n")
      continue
    }

    risen += 1
    for index, mount in mounts {
      found = verdict.judge(track, mount, limit)
      text.add(describe(mount.kind, found))
      if found.keeps_up() { kept_up[index] += 1 }
    }
  }

  for index, mount in mounts {
    text.add("{mount.kind.label} keeps up with {kept_up[index]} of {risen}\n")
  }

  text
}

// Returns a line for each pass that has two successive points far apart.
pub fn warnings(passes: [Pass]) -> Text {
  var text = ""
  for track in passes {
    line = track.first_far_line() else continue
    text.add("keyhole: warning: {heading(track)}: ")
    text.add("line {line} is more than {far_degrees} degrees from the point before it; ")
    text.add("add lines between them, or a blank line if a new pass begins there\n")
  }

  text
}

fn heading(track: Pass) -> Text { "{track.name} (line {track.line()})" }

fn describe(kind: Kind, found: Verdict) -> Text {
  peak = match found.peak {
    :finite(rate) => "{rate}"
    :unbounded => "unreachable"
  }

  var text = "  {kind.label} {peak} {if found.keeps_up() { "ok" } else { "over" }}\n"
  for over in found.stretches { text.add("    {over}\n") }
  text
}
