// Files of passes that several tests use. Their reports are spelled out in report.tests alone, and
// the tests of the whole program check that it prints those, by `report_on`.
import ./mount { Latitude }
import ./pass_file
import ./rates { Speed }
import ./report

pub fn report_on(file: Str, latitude: Latitude = 40.0, limit: Speed = 5) -> Text {
  report.write(pass_file.parse(file), latitude, limit)
}

// What has to be printed for a pass, given its heading and its first far line.
pub fn warning(pass: Str, line: Int) -> Text {
  "keyhole: warning: {pass}: line {line} is more than 10 degrees from the point before it; "
    + "add lines between them, or a blank line if a new pass begins there\n"
}

pub const readme_example = """
  ISS,2027-01-07T18:00:00Z,287.758,73.961
  ISS,2027-01-07T18:00:05Z,295.660,78.567
  ISS,2027-01-07T18:00:10Z,313.855,82.801
  ISS,2027-01-07T18:00:15Z,0.000,85.000
  ISS,2027-01-07T18:00:20Z,46.145,82.801
  ISS,2027-01-07T18:00:25Z,64.340,78.567
  ISS,2027-01-07T18:00:30Z,72.242,73.961

  """

pub const near_zenith = """
  ISS,2027-01-07T18:00:00Z,274,60
  ISS,2027-01-07T18:01:00Z,86,60

  """

pub const crossing = """
  ISS,2027-01-07T18:00:00Z,90,45
  ISS,2027-01-07T18:00:40Z,140,44
  ISS,2027-01-07T18:01:20Z,180,30
  """

pub const rising = """
  Rising,2027-01-07T19:00:00Z,265,-4
  Rising,2027-01-07T19:00:30Z,270,0
  Rising,2027-01-07T19:01:30Z,280,20
  """

pub const hidden = """
  Hidden,2027-01-07T20:00:00Z,100,-10
  Hidden,2027-01-07T20:01:00Z,120,-0.001
  """

pub const fast_and_parked = """
  Fast,2027-01-07T21:00:00Z,60,20
  Fast,2027-01-07T21:00:05Z,60,50

  Parked,2027-01-07T21:10:00Z,300,35
  Parked,2027-01-07T21:20:00Z,300,35
  """

pub const from_the_pole = """
  Polar,2027-01-07T18:00:00Z,0,40
  Polar,2027-01-07T18:01:00Z,0,41

  """

pub const too_few_lines = """
  ISS,2027-01-07T18:00:00Z,271.35,9.26
  ISS,2027-01-07T18:03:20Z,0.00,85.00
  ISS,2027-01-07T18:06:40Z,88.65,9.26
  """

// The second pass is two comments, since its name begins with #.
pub const oddly_written = """
  \u{feff}Étoile #7,\t2027-01-07T18:00:00Z,\t+1.2e2,\t3e1
  Étoile #7,2027-01-07T18:00:10Z,124,+34
  #25544,2027-01-07T18:05:00Z,270,86
  #25544,2027-01-07T18:05:08Z,90,86

  """

pub const touching_the_horizon = """
  Touch,2027-01-07T18:00:00Z,90,-6
  Touch,2027-01-07T18:00:01Z,90,0
  Touch,2027-01-07T18:00:02Z,90,-6

  """

pub const at_the_zenith = """
  Zenith,2027-01-07T18:00:00Z,10,90
  Zenith,2027-01-07T18:00:09Z,200,90

  """

// The end of one pass and the start of the next, with `gap` between their lines.
pub fn two_passes(gap: Str) -> Text {
  "ISS,2027-01-07T18:09:00Z,45,3\nISS,2027-01-07T18:10:00Z,50,0\n"
    + gap
    + "ISS,2027-01-07T19:35:00Z,290,0\nISS,2027-01-07T19:36:00Z,285,3\n"
}
