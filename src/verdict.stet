// Judges a real pass against one mount.
//
// Sampling could miss a brief peak between two lines. So each arc is cut into pieces in which the
// target only nears a keyhole or only leaves it. There, each axis's rate only rises or only falls,
// so it peaks at one end, and crosses the limit at most once.
import ./arc { Arc, Part }
import ./mount { Axis, Mount }
import ./pass { Pass }
import ./rates { Demand, Rate, Speed }
import ./stretch { Stretch }

// The most that a pass needs from a mount, and when that's over the limit.
pub data Verdict { peak: Demand, stretches: List<Stretch> }

pub fn Verdict.keeps_up(self) -> Bool { @stretches.is_empty() }

pub fn judge(track: Pass, mount: Mount, limit: Speed) -> Verdict {
  claim result.keeps_up() == (result.peak is :finite(rate) and rate < limit)
  claim stretch.are_apart(result.stretches)

  // Nothing that's found in a piece is lost.
  claim every Drive.judge(_, _) returned found { found.is_within(result.peak, result.stretches) }

  var peak: Demand = :finite(0), stretches = List<Stretch>()
  for at in 1..track.points.size {
    // This keeps the proof quick. The prover can find it too, but only by its longest search.
    invariant every Drive.judge(_, _) returned found { found.is_within(peak, stretches) }

    // So does this, which would take it several seconds to find.
    invariant stretches.is_empty() != is_over(peak, limit)

    path = Arc(track.points[at - 1], track.points[at])
    visible = path.visible_part() else continue
    for piece in path.split_around(visible, mount.fixed_axis()) {
      for axis in Axis.all {
        found = Drive { mount, axis, path, limit }.judge(piece)
        peak = higher(peak, found.peak)
        if found.over is some(over) { stretches.push(over) }
      }
    }
  }

  Verdict { peak, stretches: stretch.join(stretches) }
}

// The most that one piece needs from one axis, and the stretch of it that's over, if any is.
data Finding { peak: Demand, over: Stretch? }

spec fn Finding.is_within(self, peak: Demand, stretches: [Stretch]) -> Bool {
  (if peak is :finite(most) { @peak is :finite(rate) and rate <= most } else { true })
    and if @over is some(over) { stretch.is_covered(stretches, over.start, over.end) } else { true }
}

fn is_over(demand: Demand, limit: Rate) -> Bool {
  if demand is :finite(rate) { rate >= limit } else { true }
}

fn higher(first: Demand, second: Demand) -> Demand {
  if first is :finite(rate) and is_over(second, rate) { second } else { first }
}

// One axis of a mount, as it follows one arc.
data Drive { mount: Mount, axis: Axis, path: Arc, limit: Speed }

fn Drive.demand(self, elapsed: F64) -> Demand {
  gain = @mount.gain(@axis, @path.motion(elapsed)) else return :unbounded
  thousandths = (1000.0 * @path.speed() * gain).round().to_int()
    else panic("half a turn in a millisecond fits, even beside a keyhole")
  :finite(Rate.units(thousandths))
}

fn Drive.judge(self, piece: Part) -> Finding {
  claim (result.over is none) == (result.peak is :finite(rate) and rate < @limit)

  (first, last) = (@demand(piece.from), @demand(piece.to))
  whole = @path.whole_seconds(piece)
  over: Stretch? = match (is_over(first, @limit), is_over(last, @limit)) {
    (true, true) => whole
    (true, false) => Stretch {
      start: whole.start,
      end: @first_clear_second(whole.start, whole.end),
    }
    (false, true) => Stretch { start: @first_clear_second(whole.end, whole.start), end: whole.end }
    (false, false) => none
  }

  Finding { peak: higher(first, last), over }
}

// Returns the first whole second that isn't over, going from a piece's end that's over toward the
// one that's clear. Those two are rounded outward, so only the seconds between them are tried.
fn Drive.first_clear_second(self, over_end: Int, clear_end: Int) -> Int {
  var over = over_end, clear = clear_end
  while (clear - over).abs() > 1 {
    middle = over + (clear - over) / 2
    if is_over(@demand(@path.elapsed_at(middle)), @limit) { over = middle } else { clear = middle }
  }

  clear
}
