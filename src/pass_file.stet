// Reads a file of passes, in which each line is NAME,TIME,AZIMUTH,ELEVATION.
import time { Date, TimeOfDay }
import ./dome { Elevation }
import ./pass { Azimuth, Pass, Point }

pub table Problem | message: LogLine {
  not_utf8        | "it isn't UTF-8"
  bad_fields      | "expected NAME,TIME,AZIMUTH,ELEVATION"
  no_name         | "the name is empty"
  bad_time        | "the time has to be like 2027-01-07T18:00:00Z, with at most 3 decimal places"
  bad_azimuth     | "the azimuth has to be a number from 0 to 360"
  bad_elevation   | "the elevation has to be a number from -90 to 90"
  not_later       | "the time has to be later than the one before it"
  opposite        | "the point is opposite the one before it"
  alone           | "a pass needs at least two lines"
}

pub type Refusal = bad_line(Int, Problem) | no_pass

pub Refusal is Shown {
  fn text(self) -> LogLine {
    match self {
      :bad_line(number, problem) => "line {number}: {problem.message}"
      :no_pass => "the file has no pass"
    }
  }
}

// Returns the passes in the file's order, or fails with its first fault.
pub fn parse(contents: [u8]) -> List<Pass> {
  claim if succeeds {
    result.size > 0 and every found in result { found.points.size >= 2 and found.is_in_sequence() }
  }

  var reader = Reader {}, number = 0
  for line in (contents.strip_prefix("\u{feff}") else contents).split('\n') {
    number += 1
    if line.starts_with("#") { continue }
    if line.trim().is_empty() { reader.end_pass() } else { reader.add(number, line) }
  }

  reader.end_pass()
  if reader.passes.is_empty() { fail Refusal.no_pass }
  reader.passes
}

type Reader { passes: List<Pass> = [], open: Pass? = none }
  claim every done in @passes { done.points.size >= 2 and done.is_in_sequence() }
  claim if @open is some(open) { open.points.size >= 1 and open.is_in_sequence() }

fn Reader.add(edit self, number: Int, line: [u8]) {
  text = line.utf8() else fail Refusal.bad_line(number, :not_utf8)
  [name, when, azimuth, elevation] =
    text.split(',').map(field => field.trim()) else fail Refusal.bad_line(number, :bad_fields)
  if name.is_empty() { fail Refusal.bad_line(number, :no_name) }

  // The last pass ends before the other fields are read, since a fault of its own would be earlier.
  if @open is some(open) and open.name != name { @end_pass() }
  point = Point(
    number,
    parse_time(when) else fail Refusal.bad_line(number, :bad_time),
    parse_azimuth(azimuth) else fail Refusal.bad_line(number, :bad_azimuth),
    parse_elevation(elevation) else fail Refusal.bad_line(number, :bad_elevation),
  )

  if edit @open is some(open) {
    previous = open.points[open.points.size - 1]
    if point.time <= previous.time { fail Refusal.bad_line(number, :not_later) }
    if previous.is_opposite(point) { fail Refusal.bad_line(number, :opposite) }
    open.points.push(point)
  } else {
    @open = Pass { name, points: [point] }
  }
}

fn Reader.end_pass(edit self) {
  open = @open.take() else return
  if open.points.size < 2 { fail Refusal.bad_line(open.line(), :alone) }
  @passes.push(open)
}

// `time.parse` would also take an offset, a lowercase letter or a longer fraction.
fn parse_time(text: Str) -> Moment? {
  (date, rest) = (try text.strip_suffix("Z")).cut('T')
  clock = try rest
  if not ("00:00:00".size <= clock.size <= "00:00:00.000".size) { return none }
  (try Date.parse(date)).at(try TimeOfDay.parse(clock))
}

fn parse_azimuth(text: Str) -> Azimuth? { Azimuth.of(try text.to_float()) }
fn parse_elevation(text: Str) -> Elevation? { Elevation.of(try text.to_float()) }
