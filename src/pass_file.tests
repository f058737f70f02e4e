// A line for the pass `name`, that many seconds after 18:00.
fn line(name: Str, second: Int, angles: Str = "10,20") -> Text {
  "{name},2027-01-07T18:00:{second.zero_pad(2)}Z,{angles}\n"
}

// Lists each pass's name, first line and number of points.
fn outline(contents: [u8]) -> Text {
  parse(contents).map(found => "{found.name}:{found.line()}:{found.points.size}").join(" ")
}

fn moment(text: Str) -> Moment { time.parse(text) else panic("that's a time") }

test "a line gives a time, two angles and their direction" {
  passes = parse("ISS,2027-01-07T18:00:00Z,270,0\nISS,2027-01-07T18:00:00.25Z,360.0,-9e1")
  points = passes[0].points
  expect points.map(point => point.time)
    == [moment("2027-01-07T18:00:00Z"), moment("2027-01-07T18:00:00.250Z")]
  expect points.map(point => (point.azimuth, point.elevation)) == [(270.0, 0.0), (360.0, -90.0)]
  expect points.map(point => (point.direction.x, point.direction.y, point.direction.z))
    == [(-1.0, 0.0, 0.0), (0.0, 0.0, -1.0)]
}

test "a blank line or a change of name begins a pass, and a comment doesn't" {
  (a, b) = (line("A", 1) + line("A", 2), line("B", 1) + line("B", 2))
  expect outline(a + b + a) == "A:1:2 B:3:2 A:5:2"
  expect outline("\n" + a + each("\n", "\r\n", " \t \n") + a + "\n\n") == "A:2:2 A:5:2"
  expect outline(a + "# B,\n" + line("A", 3)) == "A:1:3"
}

test "spaces, carriage returns, a byte-order mark and a comment's bytes are ignored" {
  spaced = "  Étoile #7 , 2027-01-07T18:00:00Z ,\t1 , 2 \r\n"
  expect outline("\u{feff}# name\r\n" + spaced + line("Étoile #7", 1)) == "Étoile #7:2:2"
  expect outline(concat([['#', 0xff, '\n'], line("A", 1), line("A", 2)])) == "A:2:2"
}

expect parse(each("", "\n \r\n", "# Only a comment\n")) fails :no_pass
expect parse(concat([[0xff], line("A", 1)])) fails :bad_line(1, :not_utf8)

test "a malformed line or a value out of range is refused" {
  (bad, problem) = each(
    ("A\n", Problem.bad_fields),
    (" # not a comment\n", :bad_fields),
    (line("A", 2, "10"), Problem.bad_fields),
    (line("A", 2, "10,20,"), Problem.bad_fields),
    (line(" ", 2), Problem.no_name),
    (line("A", 2, "-0.001,20"), Problem.bad_azimuth),
    (line("A", 2, "360.001,20"), Problem.bad_azimuth),
    (line("A", 2, "nan,20"), Problem.bad_azimuth),
    (line("A", 2, "1 0,20"), Problem.bad_azimuth),
    (line("A", 2, "10,90.001"), Problem.bad_elevation),
    (line("A", 2, "10,-90.001"), Problem.bad_elevation),
    (line("A", 2, "10,"), Problem.bad_elevation),
  )
  expect parse(line("A", 1) + bad) fails :bad_line(2, found) and found == problem
}

test "a time has just one form" {
  when = each(
    "2027-01-07T18:00:00",
    "2027-01-07T18:00:00z",
    "2027-01-07t18:00:00Z",
    "2027-01-07 18:00:00Z",
    "2027-01-07T18:00:00+00:00",
    "2027-01-07T18:00Z",
    "2027-01-07T18:00.500Z",
    "2027-01-07T18:00:00.Z",
    "2027-01-07T18:00:00.1234Z",
    "2027-01-07T18:00:00.+1Z",
    "2027-01-07T8:00:00.5Z",
    "2027-1-7T18:00:00Z",
    "2027-02-29T18:00:00Z",
    "2027-01-07T24:00:00Z",
    "2016-12-31T23:59:60Z",
    "",
  )
  expect parse("A,{when},10,20") fails :bad_line(1, :bad_time)
}

expect parse(line("A", 1) + line("A", 3) + line("A", each(2, 3))) fails :bad_line(3, :not_later)

test "a point is refused if it's within 0.0005° of opposite, and no farther" {
  elevation = each(0..90)
  first = line("A", 1, "10,{elevation}.5")
  expect parse(
    first + line("A", 2, "190,-{elevation}.{each("4995", "5", "5005")}")
  ) fails :bad_line(2, :opposite)
  expect outline(first + line("A", 2, "190,-{elevation}.500501")) == "A:1:2"
}

test "a pass of one line is refused before any later fault" {
  after = each("", "\n", "\nnonsense", line("B", 1) + line("B", 2), line("B", 1, "10,91"))
  expect parse("# One\n" + line("A", 1) + after) fails :bad_line(2, :alone)
}
