// The stretches of time in which a mount can't keep up, in whole seconds since 1970.
import time { Timestamp }

// Both ends are in it, so it may be a single moment.
pub data Stretch { start: Int, end: Int } where start <= end

// Reports whether a stretch holds all of the time from one second to another.
pub spec fn is_covered(stretches: [Stretch], start: Int, end: Int) -> Bool {
  any stretch in stretches { stretch.start <= start and end <= stretch.end }
}

// Reports whether stretches are in time order, and no two touch or overlap.
pub spec fn are_apart(stretches: [Stretch]) -> Bool {
  every at in 1..stretches.size { stretches[at - 1].end < stretches[at].start }
}

// Puts stretches in time order, and joins those that touch or overlap.
pub fn join(take stretches: List<Stretch>) -> List<Stretch> {
  claim are_apart(result)
  claim result.is_empty() == (old stretches).is_empty()

  // No time is lost, and no second is added.
  claim every given in old stretches { is_covered(result, given.start, given.end) }
  claim every second: Int {
    if is_covered(result, second, second + 1) { is_covered(old stretches, second, second + 1) }
  }

  stretches.sort_by_int(stretch => stretch.start)
  var joined = List<Stretch>()
  for at, next in stretches {
    invariant every done in stretches[..at] { is_covered(joined, done.start, done.end) }
    invariant if joined.last() is some(last) { at > 0 and last.start <= stretches[at - 1].start }

    if joined.last() is some(last) and next.start <= last.end {
      joined[joined.size - 1] = Stretch { start: last.start, end: max(last.end, next.end) }
    } else {
      joined.push(next)
    }
  }

  joined
}

pub Stretch is Shown {
  fn text(self) -> Text { "{second_text(@start)} to {second_text(@end)}" }
}

fn second_text(second: Int) -> Text {
  // An end can be rounded up to just past the last time that a Timestamp holds.
  if second * 1000 == time.max_millis + 1 { return "10000-01-01T00:00:00Z" }
  Timestamp.of(Moment.from_seconds(second)).format_fixed(0)
}
