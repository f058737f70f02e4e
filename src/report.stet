// The text that says which passes each mount keeps up with.
import ./color_bar { Speed }
import ./mount { Kind, Latitude, Mount }
import ./pass { Pass }
import ./verdict { Verdict }

pub fn write(passes: [Pass], latitude: Latitude, limit: Speed) -> Text {
  mounts = Kind.all.map(kind => Mount(kind, latitude))
  var text = "", risen = 0, kept_up = List.filled(mounts.size, 0)
  for track in passes {
    text.add("{track.name} (line {track.line})\n")
    if not track.rises() {
      text.add("  never rises\n")
      continue
    }

    risen += 1
    for index, mount in mounts {
      found = verdict.judge(track, mount, limit)
      text.add(describe(mount.kind, found))
      if found.keeps_up() { kept_up[index] += 1 }
    }
  }

  for index, mount in mounts {
    text.add("{mount.kind.label} keeps up with {kept_up[index]} of {risen}\n")
  }

  text
}

fn describe(kind: Kind, found: Verdict) -> Text {
  peak = match found.peak {
    :finite(rate) => "{rate}"
    :unbounded => "unreachable"
  }

  var text = "  {kind.label} {peak} {if found.keeps_up() { "ok" } else { "over" }}\n"
  for over in found.stretches { text.add("    {over}\n") }
  text
}
