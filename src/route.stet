// Where a walk is in the tree, and what it has yet to visit. The walker tells it what the system
// has said, and it touches no files itself.
//
// A folder is given all of its names, and each is then passed. After that its subfolders are
// entered in turn, and it's left.

pub type Name = List<u8> where not it.has('/')

// What examining a name showed. An entry that can't be examined is `other`.
pub type Sighting = gone | folder | other

// A folder on the way from the top to where the walk is.
pub type Level {
  prefix_size: Size,
  pub readonly subfolders: List<Name> = [],  // those still to walk, with the next one last
  pub readonly entered: Int = 0,             // how many subfolders the walk has gone into
  pub readonly examined_at: Int = 0,         // the count of operations when its own names were done
}

pub type Route {
  // the current folder's path and a slash, or nothing for the top
  pub readonly prefix: List<u8> = [],
  pub readonly names: List<Name> = [],  // those still to examine, with the next one last
  pub readonly levels: List<Level> = [Level { prefix_size: 0 }],
}

pub fn Route.new() -> Route { Route {} }

pub fn Route.is_finished(self) -> Bool { @levels.is_empty() }

pub fn Route.add_name(edit self, take name: Name) { @names.push(name) }

// The folder has no more names.
pub fn Route.end_names(edit self) {
  put_in_order(edit @names)
  @names.reverse()
}

// The system may give a name twice if the folder changes between two batches.
fn put_in_order(edit names: List<Name>) {
  // No name is lost or made up, and none is there twice.
  claim every name in old names { names.has(name) }
  claim every name in names { (old names).has(name) }
  claim every i in 1..names.size { names[i - 1] < names[i] }

  names.sort()
  names.dedup()
}

pub fn Route.next_name(self) -> read Name { @names[@names.size - 1] }

// The next name has been examined.
pub fn Route.pass(edit self, sighting: Sighting) {
  name = @names.pop() else panic("a folder is left once it has no more names")
  if sighting is :folder { @levels[@levels.size - 1].subfolders.push(name) }
}

// All of the folder's names have been examined, after this many operations.
pub fn Route.turn_to_subfolders(edit self, operations: Int) {
  edit level = @levels[@levels.size - 1]
  level.subfolders.reverse()
  level.examined_at = operations
}

// Returns false if the folder has no more of them.
pub fn Route.enter_subfolder(edit self) -> Bool {
  edit level = @levels[@levels.size - 1]
  name = level.subfolders.pop() else return false
  level.entered += 1
  @prefix.extend(name)
  @prefix.push('/')
  @levels.push(Level { prefix_size: @prefix.size })
  true
}

pub fn Route.leave_folder(edit self) {
  @levels.pop()
  if @levels.last() is some(parent) { @prefix.truncate(parent.prefix_size) }
}
