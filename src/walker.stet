// Walks a tree one operation at a time. It knows nothing of clocks, so its caller can stop between
// any two operations for as long as it likes.
//
// Each folder is opened, all of its names are read, and each name is examined. Then its subfolders
// are walked in turn. Reading the names first keeps short the time in which others can disturb the
// listing.
//
// Stet won't open a folder in /proc, but will list one. So if opening a folder is denied, the next
// operation tries to list it whole, and its entries are then examined by their paths.
//
// A resumed walk opens the top, and then follows the earlier inventory line by line, without
// touching the tree. It goes on by reading the folder in which that ended.
//
// A walk that stays on one disk checks each folder's device as its turn begins, before opening it.
// A disk may be mounted between two operations, so it checks again before reading it. If it's
// resumed, it first checks the folders above the one that it goes on in.
import io
import system { At, FileId, FsError, OpenFile }
import tasks
import unix { Metadata }
import ./earlier { Copied, Earlier }
import ./forecast { Branch }
import ./line { Flaw, Record }
import ./route { Route, Sighting }

// The system refuses a path of about 4,096 bytes. So a folder that's this far below the last anchor
// becomes one, and a tree of any depth needs only a few open folders.
const anchor_spacing = 2048

// Most folders take one operation to open, one to read, and one to find that there's no more.
const operations_per_folder = 3
const disk_checks_per_folder = 2

// Paths are relative to the top folder, and needn't be UTF-8.
pub type Finding =
  | entry(path: List<u8>, Metadata)
  | unexamined(path: List<u8>, FsError)     // the entry is there, but its details can't be read
  | unread_folder(path: List<u8>, FsError)  // some or all of what's in it is missed
  | other_disk(path: List<u8>)              // a folder that isn't entered
  | copied(Copied)                          // a line of the earlier inventory
  | vanished                                // it was removed after its name was read
  | nothing

type Stage =
  | opening_top
  | finding_disk
  | listing_top
  | checking_top  // in place of listing it, in a resumed walk
  | copying
  | anchoring  // opening a folder on the way to the current one
  | checking_disk
  | below_other_disk  // the earlier inventory led here
  | opening
  | rechecking_disk
  | reading
  | listing
  | examining
  | finished

// An open folder, from which those below it are opened.
type Anchor { folder: OpenFile, prefix_size: Size }

// A folder that the walk has opened, and where in the tree it was.
spec data Opened { id: FileId, prefix: List<u8> }

pub type Walker {
  pub readonly operations: Int = 0,
  pub readonly has_missed: ProofOnly<Bool> = proof_only(false),  // something couldn't be read
  top: Path,
  is_one_disk: Bool,
  // the top's device, once it's known, if the walk is to stay on it
  pub readonly disk: Int? = none,
  checked_size: Size = 0,  // how much of the current folder's prefix was found to be on that disk
  other_disk_size: Size? = none,  // how much of it leads to a folder on another, which was named
  earlier: Earlier?,  // until it has been copied
  stage: Stage = :opening_top,
  pub readonly route: Route = Route.new(),
  folder: OpenFile? = none,
  anchors: List<Anchor> = [],
  folders_entered: Int = 0,
  spared: Int = 0,  // about how many operations the copied lines took the earlier walk
  likely_subfolders: Int = 0,  // as the current folder's listing says, for the estimate
  is_known_unread: Bool = false,  // the earlier inventory says so of the current folder
  opened: ProofOnly<List<Opened>> = proof_only([]),
}
  claim if @folder is some(folder) {
    @opened.has(Opened { id: folder.id(), prefix: @route.prefix })
  }
  claim @has_anchors_on_route()
  claim @route.is_reading == (@stage is not :examining | :finished)
  claim @route.is_finished() == (@stage is :finished)
  claim if @stage is :opening_top | :finding_disk | :checking_top | :copying {
    @route.names.is_empty()
  }
  claim if @is_known_unread { @has_missed }

spec fn Walker.has_anchors_on_route(self) -> Bool {
  every anchor in @anchors {
    anchor.prefix_size <= @route.prefix.size and @opened.has(Opened {
      id: anchor.folder.id(),
      prefix: @route.prefix[..anchor.prefix_size],
    })
  }
}

pub fn Walker.new(top: Path, take earlier: Earlier? = none, is_one_disk: Bool = false) -> Walker {
  claim result.top == top

  Walker { top, is_one_disk, earlier }
}

pub fn Walker.is_finished(self) -> Bool { @stage is :finished }

// Whether the top folder has turned out to be readable.
pub fn Walker.has_begun(self) -> Bool {
  @stage is not :opening_top | :finding_disk | :listing_top | :checking_top
}

pub fn Walker.is_copying(self) -> Bool { @stage is :copying }

// Does the next operation. It only fails before the walk has begun, or while it's copying.
pub fn Walker.step(edit self) -> Finding {
  claim Disk.open.calls.size
      + FileInfo.read_names.calls.size
      + Fs.list.calls.size
      + FileInfo.stat.calls.size
      + FileInfo.stat_of.calls.size
      + FileInfo.check_access.calls.size
      + Disk.read_at.calls.size
    <= 1
  claim never uses files except [
    Disk.open,
    FileInfo.read_names,
    Fs.list,
    FileInfo.stat,
    FileInfo.stat_of,
    FileInfo.check_access,
    Disk.read_at,
  ]
  claim before Disk.open(_, mode, _) { mode is :read }
  claim before FileInfo.stat(_, follow) { not follow }
  claim before Disk.read_at(_, _, into) { into.size <= 64 << 10 }

  // Each call is about the place that the route has come to, in a way that can't leave the tree.
  spec prefix = old @route.prefix
  spec next_path = prefix + ((old @route.names).last() else [])
  spec to_open = if old @stage is :anchoring {
    prefix[..missing_anchor(old @anchors, prefix) else 0]
  } else {
    prefix
  }

  claim before Disk.open(at, _, _) { (old self).leads_to(at, to_open) }
  claim before Fs.list(at) { (old self).leads_to(at, prefix) }
  claim before FileInfo.stat(at, _) { (old self).leads_to(at, next_path) }
  claim before FileInfo.read_names(folder, _) {
    (old @opened).has(Opened { id: folder.id(), prefix })
  }

  claim @opened == old @opened
    or any Disk.open(_, _, _) returned :ok(folder) {
      @opened == old @opened + [Opened { id: folder.id(), prefix: to_open }]
    }

  claim @top == old @top and @route.history.copied == (old @route).history.copied
  claim if succeeds {
    every path in paths_in(result) { path == next_path }
  }

  claim if succeeds and not (old self).has_begun() { result is :nothing }

  // The route lists just what's found, so its claims are about the findings.
  spec before = old @route.history
  claim @route.history.listed == before.listed + if succeeds { paths_in(result) } else { [] }
  claim @has_missed == (old @has_missed or succeeds and is_unreadable(result))

  // It's told each name that the system gives, and only takes the system's word that one is gone.
  claim before.given.is_prefix_of(@route.history.given)
  claim every FileInfo.read_names(_, _) returned answer {
    if answer is :ok(batch) {
      every entry in batch {
        @route.history.given.has(prefix + entry.name) or (old @route).is_passed_over(entry.name)
      }
    }
  }

  claim every Fs.list(_) returned answer {
    if answer is :ok(names) {
      every name in names {
        @route.history.given.has(prefix + system.raw_name_bytes(name))
          or (old @route).is_passed_over(system.raw_name_bytes(name))
      }
    }
  }

  claim @route.history.gone == before.gone
    or FileInfo.stat returned :failed(:missing) and @route.history.gone == before.gone + [next_path]

  // An entry has the details that the system gave, and one that's a folder is kept for later.
  claim before.folders.is_prefix_of(@route.history.folders)
  claim if succeeds and result is :entry(path, details) {
    FileInfo.stat returned :ok(details)
      and (details.kind != :folder or @route.history.folders.has(path))
  }

  // A folder's names are read to the end, unless it's gone or that's reported.
  claim @route.history.entered == before.entered
    or @route.history.entered == before.entered + [@route.prefix] and @route.is_reading
  claim if succeeds and old @route.is_reading {
    @route.is_reading and @route.history.entered == before.entered
      or has_no_more_names()
      or result is :unread_folder(_, _)
      or old @is_known_unread
  }

  finding = match @stage {
    :opening_top => @open_top()
    :finding_disk => @find_disk()
    :checking_top => @check_top()
    :copying => @read_earlier()
    :anchoring => @open_anchor()
    :checking_disk | :rechecking_disk => @check_disk()
    :below_other_disk => {
      @leave_unread()
      :nothing
    }
    :opening => @open_subfolder()
    :reading => @read_names()
    :listing_top | :listing => @list_unopened()
    :examining => @examine_next()
    :finished => panic("the walk is over")
  }

  @operations += 1
  @has_missed = proof_only(@has_missed or is_unreadable(finding))
  if @stage is :examining and @route.names.is_empty() { @move_on() }
  finding
}

// Whether `at` is this path in the tree. Stet follows no link below an open folder, and none that
// leads out of a path made by `inside`. Only the top itself is named in another way.
spec fn Walker.leads_to(self, at: At, path: [u8]) -> Bool {
  match at {
    :below(id, names) => any folder in @opened { folder.id == id and folder.prefix + names == path }
    :path(whole) => if path.is_empty() {
      whole == as_folder(@top)
    } else {
      whole == @top.inside(system.decode_file_name(path.strip_suffix("/") else path))
    }
    :in_parent(_, _) => false
  }
}

pub spec fn paths_in(finding: Finding) -> [List<u8>] {
  match finding {
    :entry(path, _) | :unexamined(path, _) => [path]
    :copied(copied) => paths_of(copied.record)
    :unread_folder(_, _) | :other_disk(_) | :vanished | :nothing => []
  }
}

spec fn paths_of(record: Record) -> [List<u8>] {
  if record.name is some(name) { [record.prefix + name] } else { [] }
}

pub spec fn is_unreadable(finding: Finding) -> Bool {
  finding is :unexamined(_, _) | :unread_folder(_, _)
    or finding is :copied(copied) and copied.record.error is not none
}

// The system has given the last of a folder's names, or said that there's no such folder.
spec fn has_no_more_names() -> Bool {
  FileInfo.read_names returned :ok([]) | :failed(:missing | :not_folder)
    or Fs.list returned :ok(_) | :failed(:missing | :not_folder)
    or Disk.open returned :failed(:missing | :not_folder)
}

fn Walker.open_top(edit self) -> Finding {
  proved require @stage is :opening_top

  match Disk.open(@locate(@route.prefix), :read, :default) {
    :ok(folder) => @keep_open(folder)
    :failed(:denied) => {}
    :failed(reason) => fail io.error(@top, reason)
  }

  @stage = if @is_one_disk { :finding_disk } else { @top_stage() }
  :nothing
}

fn Walker.find_disk(edit self) -> Finding {
  proved require @stage is :finding_disk

  details = @examine_folder([]) catch reason { fail io.error(@top, reason) }
  @disk = details.device
  @stage = @top_stage()
  :nothing
}

// Examines the open folder, or else the one with this prefix. Only the top may be a link.
fn Walker.examine_folder(self, prefix: [u8]) -> Metadata {
  if @folder is some(folder) {
    return match FileInfo.stat_of(folder) {
      :ok(details) => details
      :failed(reason) => fail reason
    }
  }

  match FileInfo.stat(@locate(prefix), prefix.is_empty()) {
    :ok(details) if details.kind is :folder => details
    // This is what opening it would have said.
    :ok(details) => fail if details.kind is :link { FsError.denied } else { FsError.not_folder }
    :failed(reason) => fail reason
  }
}

// How the top's turn goes on, whether or not it could be opened.
fn Walker.top_stage(self) -> Stage {
  if @folder is none {
    if @earlier is none { :listing_top } else { :checking_top }
  } else {
    if @earlier is none { :reading } else { :copying }
  }
}

// The top's turn may be over, and then it mustn't be listed just to see whether it can be.
fn Walker.check_top(edit self) -> Finding {
  proved require @stage is :checking_top

  if FileInfo.check_access(as_folder(@top), :read) is :failed(reason) {
    fail io.error(@top, reason)
  }

  @stage = :copying
  :nothing
}

fn Walker.read_earlier(edit self) -> Finding {
  proved require @stage is :copying

  edit source = @earlier else panic("it's kept until it has been copied")
  source.read_piece()
  if source.is_at_end {
    @earlier = none
    @stage = if @folder is none { @approach_stage() } else { :reading }
  }

  :nothing
}

// Takes the next line that has been read of the earlier inventory. That isn't an operation, and
// all of them have to be taken before the next one.
pub fn Walker.copy_line(edit self) -> Finding? {
  claim never uses files

  if not @is_copying() { return none }

  edit source = @earlier else panic("it's kept until it has been copied")
  copied = try source.next_line(@route.prefix)
  number = source.lines
  @follow(copied.record) catch flaw { fail earlier.Refusal.bad_line(number, flaw) }
  :copied(copied)
}

// Takes the route to where the earlier walk was when it printed this line. The route only goes
// forward, and only into folders that it has been told of, so no other line can be followed.
fn Walker.follow(edit self, record: Record) {
  proved require @stage is :copying

  // As for a step, the route lists just the line's entry, and keeps a folder for later.
  spec paths = paths_of(record)
  claim @route.history.listed == old @route.history.listed + if succeeds { paths } else { [] }
  claim if succeeds and record.is_folder {
    every path in paths { @route.history.folders.has(path) }
  }

  // What the earlier walk missed, this one has missed too.
  claim @has_missed == (old @has_missed or succeeds and record.error is not none)

  while @route.prefix != record.prefix {
    invariant @stage is :copying and @has_missed == old @has_missed
    invariant @route.history.listed == old @route.history.listed

    @spared += operations_per_folder + if @is_one_disk { disk_checks_per_folder } else { 0 }
    @start_examining()
    @move_on()
    if @is_finished() { fail Flaw.out_of_order }
    @stage = :copying
  }

  if record.name is some(name) {
    if name == @route.last_copied { fail Flaw.repeated }
    if name < @route.last_copied { fail Flaw.out_of_order }
    @route.copy_entry(name, record.is_folder)
    @spared += 1
  } else {
    if @is_known_unread { fail Flaw.repeated }
    @is_known_unread = true
  }

  @has_missed = proof_only(@has_missed or record.error is not none)
}

// No link is followed from an anchor, so a folder that's swapped for one can't lead out of the
// tree. If the top wasn't opened there may be no anchor, and `inside` keeps the path in the tree.
fn Walker.locate(self, path: [u8]) -> At {
  proved require if @anchors.last() is some(anchor) {
    @route.prefix[..anchor.prefix_size].is_prefix_of(path)
  }

  claim @leads_to(result, path)

  if @anchors.last() is some(anchor) { return anchor.folder.below(path[anchor.prefix_size..]) }
  if path.is_empty() { return :path(as_folder(@top)) }
  names = system.decode_file_name(path.strip_suffix("/") else path)
  :path(@top.inside(names) else panic("each name came from a listing"))
}

// A slash at the end asks for a folder. So does "/.", and Stet refuses a slash after that.
fn as_folder(path: Path) -> Path {
  if path.display().ends_with("/.") { path } else { "{path}/" }
}

// What comes next on the way to the current folder. An anchor is checked before it's opened, too.
fn Walker.approach_stage(self) -> Stage {
  if @other_disk_size is not none { return :below_other_disk }
  size = missing_anchor(@anchors, @route.prefix) else return @opening_stage()
  if @is_one_disk and @checked_size < size { :checking_disk } else { :anchoring }
}

fn Walker.opening_stage(self) -> Stage {
  if @is_one_disk and @checked_size < @route.prefix.size { :checking_disk } else { :opening }
}

// A resumed walk hasn't opened the folders above the current one. This is the size of the prefix of
// the first that should have been an anchor.
fn missing_anchor(anchors: [Anchor], prefix: [u8]) -> Size? {
  least = (anchors.last()?.prefix_size else 0) + anchor_spacing
  if least >= prefix.size { return none }
  least + try prefix[least - 1..prefix.size - 1].find('/')
}

fn Walker.open_anchor(edit self) -> Finding {
  proved require @stage is :anchoring

  prefix_size = missing_anchor(@anchors, @route.prefix) else panic("that's why it's anchoring")
  match Disk.open(@locate(@route.prefix[..prefix_size]), :read, :default) {
    :ok(folder) => {
      @opened =
        proof_only(@opened + [Opened { id: folder.id(), prefix: @route.prefix[..prefix_size] }])
      @anchors.push(Anchor { folder, prefix_size })
      @stage = @approach_stage()
    }
    :failed(:missing | :not_folder) => {
      @start_examining()
      return :vanished
    }
    // The current folder may still be in reach, and is reported if it isn't.
    :failed(_) => @stage = @opening_stage()
  }

  :nothing
}

// Checks the first folder on the way that hasn't been checked, or the current one again.
fn Walker.check_disk(edit self) -> Finding {
  proved require @stage is :checking_disk | :rechecking_disk

  size = if @stage is :checking_disk {
    @checked_size + 1 + (@route.prefix[@checked_size..].find('/') else panic("it ends in one"))
  } else {
    @route.prefix.size
  }

  details = @examine_folder(@route.prefix[..size]) catch reason {
    @leave_unread()
    return @folder_failure(reason)
  }

  if details.device != @disk {
    @leave_unread()
    @other_disk_size = size
    return :other_disk(line.folder_path(@route.prefix[..size]))
  }

  @checked_size = size
  @stage = if @stage is :checking_disk { @approach_stage() } else { @reading_stage() }
  :nothing
}

fn Walker.leave_unread(edit self) {
  proved require @route.is_reading

  @folder = none
  @start_examining()
}

fn Walker.open_subfolder(edit self) -> Finding {
  proved require @stage is :opening

  match Disk.open(@locate(@route.prefix), :read, :default) {
    :ok(folder) => @keep_open(folder)
    :failed(:denied) => {}
    :failed(reason) => {
      @start_examining()
      return @folder_failure(reason)
    }
  }

  @stage = if @is_one_disk { :rechecking_disk } else { @reading_stage() }
  :nothing
}

fn Walker.reading_stage(self) -> Stage {
  if @folder is none { :listing } else { :reading }
}

fn Walker.keep_open(edit self, take folder: OpenFile) {
  proved require @route.is_reading

  @opened = proof_only(@opened + [Opened { id: folder.id(), prefix: @route.prefix }])
  @folder = folder
}

fn Walker.read_names(edit self) -> Finding {
  proved require @stage is :reading

  folder = @folder else panic("a folder is open while it's read")
  finding: Finding = match FileInfo.read_names(folder, false) {
    :ok(batch) if not batch.is_empty() => {
      @route.add_names(batch.map(entry => entry.name))
      @likely_subfolders += batch.count(entry => entry.kind is :folder)
      return :nothing
    }
    :ok(_) => :nothing
    :failed(reason) => @folder_failure(reason)
  }

  @start_examining()
  finding
}

fn Walker.list_unopened(edit self) -> Finding {
  proved require @stage is :listing_top | :listing

  names = list_names(@locate(@route.prefix)) catch reason {
    if not @has_begun() { fail io.error(@top, reason) }
    @start_examining()
    return @folder_failure(reason)
  }

  @route.add_names(names)
  @start_examining()
  :nothing
}

// Unlike the other operations this one can wait, and the end of a stretch mustn't cut it short.
fn list_names(folder: At) -> List<List<u8>> {
  match tasks.uncanceled(forever, () => Fs.list(folder)) {
    :ok(names) => names.map(name => system.raw_name_bytes(name))
    :failed(reason) => fail reason
    :timed_out | :canceled => fail FsError.busy
    :malformed => fail FsError.other
  }
}

fn Walker.start_examining(edit self) {
  proved require @route.is_reading

  @route.end_names()
  @stage = :examining
}

fn Walker.folder_failure(self, reason: FsError) -> Finding {
  if reason is :missing | :not_folder { return :vanished }
  if @is_known_unread { return :nothing }
  :unread_folder(line.folder_path(@route.prefix), reason)
}

fn Walker.examine_next(edit self) -> Finding {
  proved require @stage is :examining

  name = @route.next_name()
  path = concat([@route.prefix, name])
  at = if @folder is some(folder) { folder.entry(name) } else { @locate(path) }
  answer = FileInfo.stat(at, false)
  @route.pass(sighting_of(answer))
  match answer {
    :ok(details) => :entry(path, details)
    :failed(:missing) => :vanished
    :failed(reason) => :unexamined(path, reason)
  }
}

fn sighting_of(answer: FileInfo.stat) -> Sighting {
  match answer {
    :ok(details) if details.kind is :folder => :folder
    :failed(:missing) => :gone
    else => :other
  }
}

// Leaves the current folder, and chooses the next one to open.
fn Walker.move_on(edit self) {
  proved require @stage is :examining and @route.names.is_empty()
  claim @route.history == old @route.history
    or @route.is_reading and @route.history == (old @route.history).after_entering(@route.prefix)

  @route.turn_to_subfolders(@operations + @spared)
  @likely_subfolders = 0
  @is_known_unread = false
  if @folder.take() is some(folder) and @needs_anchor() {
    @anchors.push(Anchor { folder, prefix_size: @route.prefix.size })
  }

  while not @route.is_finished() {
    invariant @has_anchors_on_route()

    if @route.enter_subfolder() {
      @folders_entered += 1
      @stage = @approach_stage()
      return
    }

    @route.leave_folder()
    @anchors.retain(anchor => anchor.prefix_size <= @route.prefix.size)
    @checked_size = min(@checked_size, @route.prefix.size)
    if @other_disk_size is some(size) and size > @route.prefix.size { @other_disk_size = none }
  }

  @stage = :finished
}

fn Walker.needs_anchor(self) -> Bool {
  anchor = @anchors.last() else return true
  @route.prefix.size - anchor.prefix_size >= anchor_spacing
}

// A guess, since folders that haven't been opened may hold anything. While it's copying, it can't
// tell what will be left to walk, so this is only for the copying.
pub fn Walker.operations_left(self) -> F64 {
  if @earlier is some(source) { return F64(source.reads_left()) }

  var branches = @route.levels.map(level => if level.entered == 0 {
    Branch { entered: 0, waiting: max(@likely_subfolders, level.subfolders.size), spent: 0 }
  } else {
    Branch {
      entered: level.entered,
      waiting: level.subfolders.size,
      spent: @operations + @spared - level.examined_at,
    }
  })

  // Nothing is known yet of a folder that has given no names, so it counts as still waiting.
  if @stage is :anchoring | :checking_disk | :opening | :rechecking_disk | :reading | :listing
      and @route.names.is_empty()
      and branches.size > 1 {
    branches.truncate(branches.size - 1)
    edit parent = branches[branches.size - 1]
    parent.entered -= 1
    parent.waiting += 1
  }

  forecast.operations_left(branches, @route.names.size, @folders_entered)
}
