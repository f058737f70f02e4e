// Turns a test's generated values into a file of passes, and says which of its lines are far.
import ./dome { Elevation }
import ./pass { Azimuth }
import ./pass_model { toward }

// A line of a file, by how far it is from the one before it, and in which direction.
pub data Hop { length: Length, heading: u8, follows_comment: Bool }

pub table Length | degrees: F64 {
  still          | 0.0
  short          | 3.0
  just_under     | 9.99999
  just_over      | 10.00001
  long           | 60.0
  longest        | 179.0
}

pub data Track { azimuth: Azimuth, elevation: Elevation, first: Hop, more: List<Hop> }

// Returns the azimuth and elevation at the end of a hop.
fn after_hop(azimuth: F64, elevation: F64, hop: Hop) -> (F64, F64) {
  (length, heading) = (hop.length.degrees.to_radians(), F64(hop.heading))
  up = toward(azimuth, elevation + 90.0)
  sideways = toward(azimuth + 90.0, 0.0)
  end = toward(azimuth, elevation) * length.cos()
    + (up * heading.cos() + sideways * heading.sin()) * length.sin()
  (180.0 + (-end.x).atan2(-end.y).to_degrees(), end.z.atan2(end.x.hypot(end.y)).to_degrees())
}

// `far_lines` has the heading of each pass that has a hop of more than 10°, and its first such
// line.
pub data RandomFile { text: Text, far_lines: List<(Text, Int)> }

pub fn file_of(tracks: [Track]) -> RandomFile {
  var lines = List<Text>(), far_lines = List<(Text, Int)>()
  for index, track in tracks {
    // A pass begins with a blank line or a new name, by turns.
    name = "Sat {index / 2}"
    if index % 2 == 1 { lines.push("") }
    var azimuth: F64 = track.azimuth, elevation: F64 = track.elevation, far_line: Int? = none
    lines.push("{name},{Moment.from_seconds(lines.size)},{azimuth},{elevation}")
    heading = "{name} (line {lines.size})"
    for hop in [track.first] + track.more {
      if hop.follows_comment { lines.push("# A comment") }
      (azimuth, elevation) = after_hop(azimuth, elevation, hop)
      lines.push("{name},{Moment.from_seconds(lines.size)},{azimuth},{elevation}")
      if far_line is none and hop.length.degrees > 10.0 { far_line = lines.size }
    }

    if far_line is some(line) { far_lines.push((heading, line)) }
  }

  RandomFile { text: lines.join("\n"), far_lines }
}
