// Reads the file of passes, or refuses it if a link in the maps' folder leads it out of there.
//
// The limits in package.stet deny such a read, and the runtime then prints advice that's of no use
// to an operator. So the link is looked for first. Looking outside the folder would be denied in
// the same way, so out there a path is taken as it's spelled, and the answer is a guess:
// - If it misses a link, the limits still refuse the file, after the runtime's advice.
// - If it takes a link that comes back for one that stays out, a readable file is refused.
import cli
import file_details
import io
import system
import unix { FileInfo }
import ./route { Route }

pub data NeedsRealPath { file: Text }

pub NeedsRealPath is Shown {
  fn text(self) -> LogLine {
    "\"{system.unquoted_line(@file)}\": give the file's real path"
  }
}

pub fn read(file: cli.File, maps: cli.File) -> List<u8> {
  // The folder may not exist yet. Any other trouble is reported by the read, or by saving the maps.
  is_refused = seems_linked_out(file, maps) catch _ { false }
  if is_refused { fail NeedsRealPath { file: file.text() } }

  read_within_limits(file.path()) else fail NeedsRealPath { file: file.text() }
}

// Returns none if it's the limits that deny the read. Their denial has no cause in the system.
fn read_within_limits(file: Path) -> List<u8>? {
  // Otherwise `take_cause` could give the cause of an earlier failure, from looking for the link.
  FileInfo.forget_causes()
  io.read(file) catch e {
    if e.reason is :denied and FileInfo.take_cause(:denied) is none { return none }
    fail e
  }
}

// There are three ways to tell where the file's path enters the folder.
fn seems_linked_out(file: cli.File, maps: cli.File) -> Bool {
  folder = MapsFolder.open(maps.path())
  given = Route(file.text())

  // It begins as the folder's path does, as in `keyhole night --passes night/tonight.csv`.
  if given.after(Route(maps.text())) is some(rest) and folder.leads_out(rest) { return true }

  // It spells out the folder's real path, as in `keyhole . --passes "$PWD/tonight.csv"`.
  if given.is_absolute and folder.leads_out(given) { return true }

  // It starts somewhere else, as in `keyhole "$PWD" --passes tonight.csv`.
  folder.has_as_link_out(file)
}

// The folder that the maps are saved in, which is the only place where links can be seen.
type MapsFolder { opened: io.Folder, real_path: Route }

fn MapsFolder.open(path: Path) -> MapsFolder {
  MapsFolder { opened: io.Folder.open_to_read(path), real_path: Route(io.real_path(path)) }
}

// Reports whether a file is itself one of the folder's links, and leads out. Any ending of its path
// may be its place in the folder, and the link's identity settles which.
fn MapsFolder.has_as_link_out(self, file: cli.File) -> Bool {
  given = Route(file.text())
  for count in 1..=given.names.size {
    ending = given.ending(count)
    link = @stat(ending) else continue
    if @leads_out(ending) and io.stat_no_follow(file.path()) is some(found) {
      if found.is_same_file(link) { return true }
    }
  }

  false
}

// Reports whether one of the folder's links takes a path outside, with no sign that it comes back.
// A relative path starts in the folder.
fn MapsFolder.leads_out(self, path: Route) -> Bool {
  end = @follow_links(path) else return false
  end.after(@real_path) is none and not @may_lead_back(end)
}

// Linux takes a path with more to be a loop.
const max_links = 40

// Returns where a path ends, or none if it meets none of the folder's links, or they loop.
fn MapsFolder.follow_links(self, path: Route) -> Route? {
  var here = if path.is_absolute { Route("/") } else { copy @real_path }
  var ahead = path.names.reversed(), followed = 0
  while ahead.pop() is some(name) {
    here.step(name)
    inside = here.after(@real_path) else continue
    if @stat(inside)?.kind is not some(:link) { continue }

    followed += 1
    if followed > max_links { return none }
    target = Route(system.decode_file_name(file_details.link_target_in(@opened, inside.text())))
    if target.is_absolute { here = Route("/") } else { here.step("..") }
    ahead.append(target.names.reversed())
  }

  if followed == 0 { none } else { here }
}

// Reports whether a path outside ends like one of the folder's own files. It may then be that file,
// as `alias/jan6.csv` is if `alias` is a link to the folder, so it's left for the limits to judge.
fn MapsFolder.may_lead_back(self, outside: Route) -> Bool {
  for count in reverse 1..=outside.names.size {
    if @stat(outside.ending(count))?.kind is some(:file) { return true }
  }

  false
}

// This follows no link, and finds nothing beyond one, or by way of `..`.
fn MapsFolder.stat(self, inside: Route) -> io.Stat? {
  @opened.stat(inside.text()) catch io.Error { reason: :link | :invalid, .. } { none }
}
