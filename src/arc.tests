import vectors { vec3 }
import ./dome { Elevation }
import ./pass { Azimuth }
import ./samples { point_at }

fn arc(from: (Azimuth, Elevation), to: (Azimuth, Elevation), seconds: Int) -> Arc {
  Arc(point_at(from.0, from.1), point_at(to.0, to.1, ms: 1000 * seconds))
}

fn is_near(a: Vec3<F64>, b: Vec3<F64>) -> Bool { (a - b).length() < 1e-14 }

test "the target takes the shorter arc, at a steady speed" {
  overhead = arc((270.0, 60.0), (90.0, 60.0), 30)
  expect overhead.speed().is_near(2.0, 1e-12)
  expect is_near(overhead.motion(15_000.0).direction, vec3(0.0, 0.0, 1.0))
  expect is_near(overhead.motion(15_000.0).heading, vec3(1.0, 0.0, 0.0))
  expect is_near(overhead.motion(30_000.0).direction, overhead.end.direction)
  expect is_near(arc((350.0, 0.0), (20.0, 0.0), 3).motion(1000.0).direction, vec3(0.0, 1.0, 0.0))
}

test "the target stands still at one point, however that's written" {
  still = each(arc((0.0, 45.0), (360.0, 45.0), 1), arc((10.0, 90.0), (200.0, 90.0), 1))
  expect still.speed() < 1e-12
  expect still.motion(500.0).direction == still.start.direction
  expect still.split_around(Part { from: 0.0, to: 1000.0 }, vec3(0.0, 0.0, 1.0)).size == 1
}

test "the horizon itself is visible, and nothing below it is" {
  expect arc((10.0, 0.0), (90.0, 0.0), 2).visible_part() == Part { from: 0.0, to: 2000.0 }
  expect arc((10.0, 0.0), (90.0, -5.0), 2).visible_part() == Part { from: 0.0, to: 0.0 }
  expect arc((10.0, -5.0), (90.0, 0.0), 2).visible_part() == Part { from: 2000.0, to: 2000.0 }
  expect arc((10.0, -1e-30), (90.0, -5.0), 2).visible_part() is none
  expect arc((10.0, 1e-300), (10.0, -1e-300), 2).visible_part() == Part { from: 0.0, to: 1000.0 }
}

test "a target that rises or sets on a whole second does so exactly" {
  for depth in 1..90 {
    for height in 1..90 {
      low = (Azimuth(123.4), Elevation(-F64(depth)))
      high = (Azimuth(123.4), Elevation(F64(height)))
      expect arc(low, high, depth + height).visible_part()?.from == F64(1000 * depth)
      expect arc(high, low, depth + height).visible_part()?.to == F64(1000 * height)
    }
  }
}

test "an arc is split where it's nearest to an axis, and where it's farthest" {
  across = arc((0.0, 10.0), (180.0, 10.0), 160)
  pole = point_at(0.0, 40.0).direction * each(1.0, -1.0)
  ends = across.split_around(Part { from: 0.0, to: 160_000.0 }, pole).map(piece => piece.to.round())
  expect ends == [30_000.0, 120_000.0, 160_000.0]

  middle = Part { from: 40_000.0, to: 110_000.0 }
  expect across.split_around(middle, pole) == [middle]
}

test "a part is rounded outward to whole seconds, before 1970 too" {
  early = Arc(point_at(0.0, 10.0, ms: -2250), point_at(0.0, 20.0, ms: 5000))
  expect early.whole_seconds(Part { from: 250.0, to: 3250.0 }) == Stretch { start: -2, end: 1 }
  expect early.whole_seconds(Part { from: 249.9, to: 3250.1 }) == Stretch { start: -3, end: 2 }
  expect early.elapsed_at(1) == 3250.0
}
