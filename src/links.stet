// Reads the file of passes, or refuses it if a link in the maps' folder leads it out of there.
//
// The limits in package.stet deny such a read, and the runtime then prints advice that's of no use
// to an operator. So the link is looked for first. Looking outside the folder would be denied in
// the same way, so out there a path is taken as it's spelled. This only chooses the message: it's
// the limits that keep the program in.
import cli
import file_details
import io
import system
import unix { FileInfo }

pub data NeedsRealPath { file: Text }

pub NeedsRealPath is Shown {
  fn text(self) -> LogLine {
    "\"{system.unquoted_line(@file)}\": give the file's real path"
  }
}

// Linux takes a path with more to be a loop.
const max_links = 40

pub fn read(file: cli.File, maps: cli.File) -> List<u8> {
  // The folder may not exist yet. Any other trouble is reported by the read, or by saving the maps.
  is_refused = is_linked_out(file, maps) catch _ { false }
  if is_refused { fail NeedsRealPath { file: file.text() } }

  FileInfo.forget_causes()
  io.read(file.path()) catch e {
    // A denial with no cause in the system is the limits', for a link that wasn't found.
    if e.reason is :denied and FileInfo.take_cause(:denied) is none {
      fail NeedsRealPath { file: file.text() }
    }

    fail e
  }
}

fn is_linked_out(file: cli.File, maps: cli.File) -> Bool {
  folder = Folder {
    opened: io.Folder.open_to_read(maps.path()),
    top: names_in(io.real_path(maps.path())),
  }

  (names, spelled) = (names_in(file.text()), names_in(maps.text()))
  if names.starts_with(spelled) and folder.leads_out(names[spelled.size..]) { return true }
  if file.text().starts_with("/") and folder.leads_out(names) { return true }

  // The two paths may be spelled from different starts, but a link can be told by its identity.
  for from in reverse 0..names.size {
    link = folder.stat(names[from..]) else continue
    if folder.leads_out(names[from..]) and io.stat_no_follow(file.path()) is some(given) {
      if given.is_same_file(link) { return true }
    }
  }

  false
}

// An absolute path's first name is "/".
fn names_in(path: Str) -> List<Text> {
  root: List<Text> = if path.starts_with("/") { ["/"] } else { [] }
  root + path.split('/').filter(name => name != "" and name != ".").map(name => Text(name))
}

// `top` is the names in the folder's real path.
type Folder { opened: io.Folder, top: List<Text> }

// Reports whether a path that starts here follows one of the folder's links, and ends outside it.
fn Folder.leads_out(self, names: [Text]) -> Bool {
  var at = copy @top, ahead = names.reversed(), followed = 0
  while ahead.pop() is some(name) {
    match name {
      "/" => at.truncate(1)
      ".." => at.truncate(max(at.size - 1, 1))
      else => at.push(name)
    }

    if at.starts_with(@top) and @stat(at[@top.size..])?.kind is some(:link) {
      followed += 1
      if followed > max_links { return false }
      target = file_details.link_target_in(@opened, at[@top.size..].join("/"))
      ahead.append(names_in(system.decode_file_name(target)).reversed())
      _ = at.pop()
    }
  }

  if followed == 0 or at.starts_with(@top) { return false }

  // A path that ends like one of the folder's own files may come back to it, by a link out there.
  for from in 1..at.size {
    if @stat(at[from..])?.kind is some(:file) { return false }
  }

  true
}

// This follows no link, and finds nothing beyond one, or by way of `..`.
fn Folder.stat(self, names: [Text]) -> io.Stat? {
  @opened.stat(names.join("/")) catch io.Error { reason: :link | :invalid, .. } { none }
}
