// A path as a list of names. It's only text, so it knows nothing of what's on the disk.

// No name is empty or ".", but one may be "..".
pub type Route { pub readonly is_absolute: Bool, pub readonly names: List<Text> }

pub fn Route.new(path: Str) -> Route {
  names = path.split('/').filter(name => name != "" and name != ".").map(name => Text(name))
  Route { is_absolute: path.starts_with("/"), names }
}

pub fn Route.text(self) -> Text { "{if @is_absolute { "/" } else { "" }}{@names.join("/")}" }

// Returns the relative route that's made of the last `count` names.
pub fn Route.ending(self, count: Size) -> Route {
  Route { is_absolute: false, names: @names[@names.size - count..] }
}

// Returns the rest of a route that begins as `start` does.
pub fn Route.after(self, start: Route) -> Route? {
  if @is_absolute != start.is_absolute or not @names.starts_with(start.names) { return none }
  @ending(@names.size - start.names.size)
}

// Moves on by one name. At the root, ".." stays there.
pub fn Route.step(edit self, name: Str) {
  if name == ".." { _ = @names.pop() } else { @names.push(name) }
}
