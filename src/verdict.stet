// Judges a real pass against one mount.
//
// Sampling could miss a brief peak between two lines. So each arc is cut into pieces in which the
// target only nears a keyhole or only leaves it. There, each axis's rate only rises or only falls,
// so it peaks at one end, and crosses the limit at most once.
import ./arc { Arc, Part }
import ./color_bar { Demand, Rate }
import ./mount { Axis, Mount }
import ./pass { Pass }
import ./stretch { Stretch }

// The most that a pass needs from a mount, and when that's over the limit.
pub data Verdict { peak: Demand, stretches: List<Stretch> }

pub fn Verdict.keeps_up(self) -> Bool { @stretches.is_empty() }

pub fn judge(track: Pass, mount: Mount, limit: Rate) -> Verdict {
  var peak: Demand = :finite(0), stretches = List<Stretch>()
  for at in 1..track.points.size {
    path = Arc(track.points[at - 1], track.points[at])
    visible = path.visible_part() else continue
    for piece in path.split_around(visible, mount.fixed_axis()) {
      for axis in Axis.all {
        (most, over) = Drive { mount, axis, path, limit }.judge(piece)
        peak = higher(peak, most)
        if over is some(found) { stretches.push(found) }
      }
    }
  }

  Verdict { peak, stretches: stretch.join(stretches) }
}

fn is_over(demand: Demand, limit: Rate) -> Bool {
  if demand is :finite(rate) { rate >= limit } else { true }
}

fn higher(first: Demand, second: Demand) -> Demand {
  if first is :finite(rate) and is_over(second, rate) { second } else { first }
}

// One axis of a mount, as it follows one arc.
data Drive { mount: Mount, axis: Axis, path: Arc, limit: Rate }

fn Drive.demand(self, elapsed: F64) -> Demand {
  gain = @mount.gain(@axis, @path.motion(elapsed)) else return :unbounded
  thousandths = (1000.0 * @path.speed() * gain).round().to_int()
    else panic("half a turn in a millisecond fits, even beside a keyhole")
  :finite(Rate.units(thousandths))
}

// Returns a piece's peak, and the stretch of it that's over, if any is.
fn Drive.judge(self, piece: Part) -> (Demand, Stretch?) {
  (first, last) = (@demand(piece.from), @demand(piece.to))
  whole = @path.whole_seconds(piece)
  over: Stretch? = match (is_over(first, @limit), is_over(last, @limit)) {
    (true, true) => whole
    (true, false) => Stretch {
      start: whole.start,
      end: @first_clear_second(whole.start, whole.end),
    }
    (false, true) => Stretch { start: @first_clear_second(whole.end, whole.start), end: whole.end }
    (false, false) => none
  }

  (higher(first, last), over)
}

// Returns the first whole second that isn't over, going from a piece's end that's over toward the
// one that's clear. Those two are rounded outward, so only the seconds between them are tried.
fn Drive.first_clear_second(self, over_end: Int, clear_end: Int) -> Int {
  var over = over_end, clear = clear_end
  while (clear - over).abs() > 1 {
    middle = over + (clear - over) / 2
    if is_over(@demand(@path.elapsed_at(middle)), @limit) { over = middle } else { clear = middle }
  }

  clear
}
