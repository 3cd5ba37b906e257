// Where a walk is in the tree, and what it has yet to visit. The walker tells it what the system
// has said, and it touches no files itself.
//
// A folder is given all of its names, and each is then passed. After that its subfolders are
// entered in turn, and it's left.
//
// A resumed walk first retraces the route of the earlier one, whose entries are copied in place of
// being given and passed.
part proofs/route

import ./line { Part }

pub type Name = List<u8> where not it.is_empty() and not it.has('/')

// What examining a name showed. An entry that can't be examined is `other`.
pub type Sighting = gone | folder | other

// A folder on the way from the top to where the walk is.
pub type Level {
  prefix_size: Size,
  pub readonly prefix: ProofOnly<List<u8>>,
  pub readonly subfolders: List<Name> = [],  // those still to walk, with the next one last
  pub readonly entered: Int = 0,             // how many subfolders the walk has gone into
  pub readonly examined_at: Int = 0,         // the count of operations when its own names were done
}
  claim @prefix.size == @prefix_size and is_prefix(@prefix)
  claim has_no_repeats(@subfolders)

// What has happened so far. Only claims read it.
pub spec data History {
  entered: List<List<u8>> = [[]],  // the prefix of each folder that the walk has gone into
  given: List<List<u8>> = [],      // the path of each name that the system has given
  gone: List<List<u8>> = [],       // those that were missing when they were examined
  listed: List<List<u8>> = [],     // those that weren't
  folders: List<List<u8>> = [],    // those that were folders
  copied: List<List<u8>> = [],     // those that the earlier inventory gave, in place of the system
}

pub type Route {
  // The current folder's path and a slash, or nothing for the top.
  pub readonly prefix: List<u8> = [],
  pub readonly names: List<Name> = [],  // those still to examine, with the next one last
  // The last name that was copied in the folder that's being read, if any. It only takes later
  // ones.
  pub readonly last_copied: List<u8> = [],
  pub readonly levels: List<Level> = [Level { prefix_size: 0, prefix: proof_only([]) }],
  pub readonly is_reading: ProofOnly<Bool> = proof_only(true),  // more names may come
  pub readonly history: ProofOnly<History> = proof_only(History {}),
}
  claim has_no_repeats(@history.listed)

  // The levels lead from the top to the current folder.
  claim @history.entered.has([]) and @history.entered.has(@prefix) and is_prefix(@prefix)
  claim if @levels.last() is some(level) {
    level.prefix == @prefix
  } else {
    not @is_reading and @names.is_empty()
  }
  claim every level in @levels {
    level.prefix.is_prefix_of(@prefix) and @history.entered.has(level.prefix)
  }
  claim every j in 0..@levels.size {
    every i in 0..j { @levels[i].prefix_size < @levels[j].prefix_size }
  }

  // Nothing that's still to be visited has been visited before.
  claim @is_reading or has_no_repeats(@names)
  claim every name in @names { not @history.listed.has(@prefix + name) }
  claim every level in @levels {
    every name in level.subfolders {
      @history.listed.has(level.prefix + name)
        and not @history.entered.has(level.prefix + name + "/")
    }
  }
  claim every path in @history.listed {
    @history.entered.has(prefix_of(path))
      and if @is_reading and prefix_of(path) == @prefix { path[@prefix.size..] <= @last_copied }
  }
  claim every prefix in @history.entered {
    prefix.is_empty() or @history.listed.has(prefix[..prefix.size - 1])
  }

  // A name is only passed over for an entry that was copied, so a fresh walk passes over none.
  claim @last_copied.is_empty() or @is_reading and @history.copied.last() == @prefix + @last_copied

  // Each name and each folder has been visited, or is still to be.
  claim every path in @history.given {
    @history.listed.has(path) or @history.gone.has(path) or is_among(path, @prefix, @names)
  }
  claim every path in @history.folders {
    @history.entered.has(path + "/")
      or any level in @levels { is_among(path, level.prefix, level.subfolders) }
  }

// Whether the system has said only what it would of an entry that stays in place: its folder had
// its name, it wasn't missing, and the same goes for each folder above it, which was a folder.
pub spec fn History.stays(self, path: [u8]) -> Bool {
  decreases path.size

  prefix = prefix_of(path)
  if @gone.has(path) or (@entered.has(prefix) and not @given.has(path)) { return false }
  if prefix.is_empty() { return true }
  folder = prefix[..prefix.size - 1]
  @stays(folder) and (@folders.has(folder) or not @listed.has(folder))
}

pub proof fn lists_what_stays(route: Route, path: [u8]) {
  decreases path.size
  claim route.history.listed.count_of(path) <= 1
  claim if route.is_finished() and route.history.stays(path) {
    route.history.listed.count_of(path) == 1
  }

  // Its folder stayed too, so that was listed and then entered.
  prefix = prefix_of(path)
  if not prefix.is_empty() { lists_what_stays(route, prefix[..prefix.size - 1]) }
}

pub fn Route.new() -> Route { Route {} }

pub fn Route.is_finished(self) -> Bool { @levels.is_empty() }

pub fn Route.add_names(edit self, take names: List<List<u8>>) {
  proved require @is_reading
  claim @is_reading and @prefix == old @prefix and @levels == old @levels
  claim @history == History { ..old @history, given: @history.given }
  claim (old @history).given.is_prefix_of(@history.given)
  claim @last_copied == old @last_copied
  claim every name in old names { @history.given.has(@prefix + name) or @is_passed_over(name) }

  for name in take names {
    if not @is_passed_over(name) { @add_name(name) }
  }
}

// Whether the name's place in the order isn't after the earlier inventory's last line.
pub fn Route.is_passed_over(self, name: [u8]) -> Bool {
  claim if result {
    @history.copied.last() == @prefix + @last_copied and not name > @last_copied
  }

  not @last_copied.is_empty() and name <= @last_copied
}

fn Route.add_name(edit self, take name: Name) {
  proved require @is_reading and not @is_passed_over(name)

  proof splits_back(@prefix, name)
  @history = proof_only(History { ..@history, given: @history.given + [@prefix + name] })
  @names.push(name)
}

// The earlier inventory has this entry of the current folder.
pub fn Route.copy_entry(edit self, name: Part, is_folder: Bool) {
  proved require @is_reading and @names.is_empty() and name > @last_copied

  proof splits_back(@prefix, name)
  @history = proof_only(
    History {
      ..@history.after_seeing(@prefix + name, if is_folder { :folder } else { :other }),
      given: @history.given + [@prefix + name],
      copied: @history.copied + [@prefix + name],
    }
  )

  @last_copied = name
  if is_folder { @levels[@levels.size - 1].subfolders.push(name) }
}

// The folder has no more names.
pub fn Route.end_names(edit self) {
  proved require @is_reading

  put_in_order(edit @names)
  @names.reverse()
  @last_copied.clear()
  @is_reading = proof_only(false)
}

// The system may give a name twice if the folder changes between two batches.
fn put_in_order(edit names: List<Name>) {
  // No name is lost or made up, and none is there twice.
  claim every name in old names { names.has(name) }
  claim every name in names { (old names).has(name) }
  claim every i in 1..names.size { names[i - 1] < names[i] }
  claim has_no_repeats(names)

  names.sort()
  names.dedup()
}

pub fn Route.next_name(self) -> read Name { @names[@names.size - 1] }

// The next name has been examined.
pub fn Route.pass(edit self, sighting: Sighting) {
  proved require not @is_reading

  name = @names.pop() else panic("a folder is left once it has no more names")
  proof splits_back(@prefix, name)
  @history = proof_only(@history.after_seeing(@prefix + name, sighting))
  if sighting is :folder { @levels[@levels.size - 1].subfolders.push(name) }
}

pub spec fn History.after_seeing(self, path: [u8], sighting: Sighting) -> History {
  match sighting {
    :gone => History { ..self, gone: @gone + [path] }
    :folder => History { ..self, listed: @listed + [path], folders: @folders + [path] }
    :other => History { ..self, listed: @listed + [path] }
  }
}

// All of the folder's names have been examined, after this many operations.
pub fn Route.turn_to_subfolders(edit self, operations: Int) {
  edit level = @levels[@levels.size - 1]
  level.subfolders.reverse()
  level.examined_at = operations
}

// Returns false if the folder has no more of them.
pub fn Route.enter_subfolder(edit self) -> Bool {
  proved require not @is_reading and @names.is_empty()

  edit level = @levels[@levels.size - 1]
  name = level.subfolders.pop() else return false
  level.entered += 1
  @prefix.extend(name)
  @prefix.push('/')
  @levels.push(Level { prefix_size: @prefix.size, prefix: proof_only(@prefix) })
  @history = proof_only(@history.after_entering(@prefix))
  @is_reading = proof_only(true)
  true
}

pub spec fn History.after_entering(self, prefix: [u8]) -> History {
  History { ..self, entered: @entered + [prefix] }
}

pub fn Route.leave_folder(edit self) {
  proved require not @is_reading and @names.is_empty()
  proved require @levels.last() is some(level) and level.subfolders.is_empty()

  @levels.pop()
  if @levels.last() is some(parent) { @prefix.truncate(parent.prefix_size) }
}
