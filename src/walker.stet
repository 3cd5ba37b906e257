// Walks a tree one operation at a time. It knows nothing of clocks, so its caller can stop between
// any two operations for as long as it likes.
//
// Each folder is opened, all of its names are read, and each name is examined. Then its subfolders
// are walked in turn. Reading the names first keeps short the time in which others can disturb the
// listing.
//
// Stet won't open a folder in /proc, but will list one. So if opening a folder is denied, the next
// operation tries to list it whole, and its entries are then examined by their paths.
//
// A resumed walk opens the top, and then follows the earlier inventory line by line, without
// touching the tree. It goes on by reading the folder in which that ended.
//
// A walk that stays on one disk checks each folder's device as its turn begins, before opening it.
// A disk may be mounted between two operations, so it checks again before reading it. If it's
// resumed, it first checks the folders above the one that it goes on in.
import io
import system { At, FileId, FsError, OpenFile }
import tasks
import unix { Metadata }
import ./earlier { Copied, Earlier }
import ./forecast { Branch }
import ./line { Flaw, Record }
import ./route { Route, Sighting }

// The system refuses a path of about 4,096 bytes. So a folder that's this far below the last anchor
// becomes one, and a tree of any depth needs only a few open folders.
const anchor_spacing = 2048

// Most folders take one operation to open, one to read, and one to find that there's no more.
const operations_per_folder = 3
const disk_checks_per_folder = 2

// Paths are relative to the top folder, and needn't be UTF-8.
pub type Finding =
  | entry(path: List<u8>, Metadata)
  | unexamined(path: List<u8>, FsError)     // the entry is there, but its details can't be read
  | unread_folder(path: List<u8>, FsError)  // some or all of what's in it is missed
  | other_disk(path: List<u8>)              // a folder that isn't entered
  | copied(Copied)                          // a line of the earlier inventory
  | vanished                                // it was removed after its name was read
  | nothing

type Stage =
  | opening_top
  | finding_disk  // asking for the top's device
  | listing_top
  | checking_top  // asking whether it may be read, unless it's about to be listed whole
  | copying
  | anchoring         // opening a folder on the way to the current one
  | checking_disk     // asking for that of the current folder, or of one on the way
  | below_other_disk  // the earlier inventory led here
  | opening
  | rechecking_disk
  | reading
  | listing
  | examining
  | finished

// What's known of the way to the current folder. Each size is that of a folder's prefix.
type Clearance =
  | any_disk          // the walk needn't stay on one
  | up_to(Size)       // this folder and those above it are on the top's disk
  | other_disk(Size)  // this one isn't, and has been named

// An open folder, from which those below it are opened.
type Anchor { folder: OpenFile, prefix_size: Size }

// A folder that the walk has opened, and where in the tree it was.
spec data Opened { id: FileId, prefix: List<u8> }

// What the system said of a folder's device. It has an id if the folder was open.
spec data Check { id: FileId?, prefix: List<u8>, device: Int }

pub type Walker {
  pub readonly operations: Int = 0,
  pub readonly has_missed: ProofOnly<Bool> = proof_only(false),  // something couldn't be read
  top: Path,
  clearance: Clearance,
  pub readonly disk: Int? = none,  // the top's device, if the walk is to stay on it
  earlier: Earlier?,               // until it has been copied
  stage: Stage = :opening_top,
  pub readonly route: Route = Route.new(),
  folder: OpenFile? = none,
  anchors: List<Anchor> = [],
  folders_entered: Int = 0,
  spared: Int = 0,  // about how many operations the copied lines took the earlier walk
  likely_subfolders: Int = 0,  // as the current folder's listing says, for the estimate
  is_known_unread: Bool = false,  // the earlier inventory says so of the current folder
  opened: ProofOnly<List<Opened>> = proof_only([]),
  last_check: ProofOnly<Check?> = proof_only(none),
}
  claim if @folder is some(folder) {
    @opened.has(Opened { id: folder.id(), prefix: @route.prefix })
  }
  claim @has_anchors_on_route()
  claim @route.is_reading == (@stage is not :examining | :finished)
  claim @route.is_finished() == (@stage is :finished)
  claim if @stage is :opening_top | :finding_disk | :checking_top | :copying {
    @route.names.is_empty()
  }
  claim if @is_known_unread { @has_missed }
  claim if not @has_begun() { @route.prefix.is_empty() }
  claim if @stage is not :finding_disk | :checking_top | :copying | :rechecking_disk | :reading
      | :examining {
        @folder is none
      }
  claim if @stage is :checking_top { @folder is not none or @earlier is not none }
  claim @has_checked_its_way()

// Each stage has had the checks that it needs.
spec fn Walker.has_checked_its_way(self) -> Bool {
  prefix = @route.prefix
  match @clearance {
    :any_disk => @stage is not :finding_disk | :checking_disk | :below_other_disk | :rechecking_disk
    :up_to(size) => size <= prefix.size
      and (@disk is none) == (@stage is :opening_top | :finding_disk)
      and every anchor in @anchors { anchor.prefix_size <= size }
      and @is_cleared_for_stage(size)
    :other_disk(size) => @stage is :below_other_disk | :examining | :finished
      and @is_beyond_disk(prefix)
      and @last_check is some(check)
      and check.prefix.size == size
  }
}

spec fn Walker.is_cleared_for_stage(self, checked: Size) -> Bool {
  prefix = @route.prefix
  is_whole = checked == prefix.size
  may_read = is_whole and @may_read(@folder_id(), prefix)
  match @stage {
    :opening_top | :finding_disk | :finished => true
    :listing_top | :listing | :reading => may_read
    :checking_top | :copying => checked == 0 and (@folder is none or may_read)
    :anchoring => (may_read or not is_whole)
      and missing_anchor(@anchors, prefix) is some(size)
      and size <= checked
    :checking_disk => not is_whole
    :below_other_disk => false
    :opening => prefix.is_empty() or may_read
    :rechecking_disk => is_whole
    :examining => @folder is none or is_whole
  }
}

spec fn Walker.folder_id(self) -> FileId? {
  if @folder is some(folder) { folder.id() } else { none }
}

// The walk may leave its disk, or else the latest check was of this folder, and found it on that.
spec fn Walker.may_read(self, id: FileId?, prefix: [u8]) -> Bool {
  not @is_one_disk()
    or @last_check is some(check)
      and check.id == id
      and check.prefix == prefix
      and check.device == @disk
}

// The latest check found this folder, or one above it, on a disk that the walk is to keep out of.
spec fn Walker.is_beyond_disk(self, prefix: [u8]) -> Bool {
  @is_one_disk()
    and @last_check is some(check)
    and check.prefix.is_prefix_of(prefix)
    and @disk is some(disk)
    and check.device != disk
}

spec fn Walker.has_anchors_on_route(self) -> Bool {
  every anchor in @anchors {
    anchor.prefix_size <= @route.prefix.size and @opened.has(Opened {
      id: anchor.folder.id(),
      prefix: @route.prefix[..anchor.prefix_size],
    })
  }
}

pub fn Walker.new(top: Path, take earlier: Earlier? = none, is_one_disk: Bool = false) -> Walker {
  claim result.top == top and result.is_one_disk() == is_one_disk

  Walker { top, clearance: if is_one_disk { :up_to(0) } else { :any_disk }, earlier }
}

fn Walker.is_one_disk(self) -> Bool { @clearance is not :any_disk }

pub fn Walker.is_finished(self) -> Bool { @stage is :finished }

// Whether the top folder has turned out to be readable.
pub fn Walker.has_begun(self) -> Bool {
  @stage is not :opening_top | :finding_disk | :listing_top | :checking_top
}

pub fn Walker.is_copying(self) -> Bool { @stage is :copying }

// That's so from the start, before the copying has begun.
pub fn Walker.has_more_to_copy(self) -> Bool { @earlier is some(source) and source.has_more() }

// Does the next operation. It only fails before the walk has begun, or while it's copying.
pub fn Walker.step(edit self) -> Finding {
  claim Disk.open.calls.size
      + FileInfo.read_names.calls.size
      + Fs.list.calls.size
      + FileInfo.stat.calls.size
      + FileInfo.stat_of.calls.size
      + FileInfo.check_access.calls.size
      + Disk.read_at.calls.size
    <= 1
  claim never uses files except [
    Disk.open,
    FileInfo.read_names,
    Fs.list,
    FileInfo.stat,
    FileInfo.stat_of,
    FileInfo.check_access,
    Disk.read_at,
  ]
  claim before Disk.open(_, mode, _) { mode is :read }
  claim before FileInfo.stat(at, follow) {
    not follow or (old self).is_one_disk() and at is :path(whole) and whole == as_folder(old @top)
  }

  claim before Disk.read_at(_, _, into) { into.size <= 64 << 10 }

  // Each call is about the place that the route has come to, in a way that can't leave the tree.
  spec prefix = old @route.prefix
  spec next_path = prefix + ((old @route.names).last() else [])
  spec is_checking = old @stage is :finding_disk | :checking_disk | :rechecking_disk
  spec to_open = if old @stage is :anchoring {
    prefix[..missing_anchor(old @anchors, prefix) else 0]
  } else {
    prefix
  }

  claim before Disk.open(at, _, _) { (old self).leads_to(at, to_open) }
  claim before Fs.list(at) { (old self).leads_to(at, prefix) }
  claim before FileInfo.stat(at, _) {
    (old self).leads_to(at, if is_checking { (old self).prefix_to_check() } else { next_path })
  }

  claim before FileInfo.read_names(folder, _) {
    (old @opened).has(Opened { id: folder.id(), prefix })
  }

  claim @opened == old @opened
    or any Disk.open(_, _, _) returned :ok(folder) {
      @opened == old @opened + [Opened { id: folder.id(), prefix: to_open }]
    }

  // On one disk, a folder is only opened, and only read, once a check has found it on that disk.
  claim before Disk.open(_, _, _) {
    prefix.is_empty() or old @stage is :anchoring or (old self).may_read(none, prefix)
  }

  claim before FileInfo.read_names(folder, _) { (old self).may_read(folder.id(), prefix) }
  claim before Fs.list(_) { (old self).may_read(none, prefix) }

  // A check has the system's answer, and the disk is the one that the top's first check gave.
  claim @last_check == old @last_check or @last_check is some(check) and (old self).was_told(check)
  claim @disk == old @disk
    or old @disk is none
      and @last_check is some(check)
      and (old self).was_told(check)
      and check.prefix.is_empty()
      and @disk == check.device

  claim if succeeds and result is :other_disk(path) {
    @is_beyond_disk(prefix)
      and @last_check is some(check)
      and path == line.folder_path(check.prefix)
  }

  claim @is_one_disk() == (old self).is_one_disk()
  claim @top == old @top and @route.history.copied == (old @route).history.copied
  claim if succeeds {
    every path in paths_in(result) { path == next_path }
  }

  claim if succeeds and not (old self).has_begun() { result is :nothing }

  // It only begins once the system has listed the top, or has been asked if it may be read.
  claim before FileInfo.check_access(path, access) {
    path == as_folder(old @top) and access is :read
  }

  claim if @has_begun() and not (old self).has_begun() {
    Fs.list returned :ok(_) or FileInfo.check_access returned :done | :unsupported
  }

  // The route lists just what's found, so its claims are about the findings.
  spec before = old @route.history
  claim @route.history.listed == before.listed + if succeeds { paths_in(result) } else { [] }
  claim @has_missed == (old @has_missed or succeeds and is_unreadable(result))

  // It's told each name that the system gives, and only takes the system's word that one is gone.
  claim before.given.is_prefix_of(@route.history.given)
  claim every FileInfo.read_names(_, _) returned answer {
    if answer is :ok(batch) {
      every entry in batch {
        @route.history.given.has(prefix + entry.name) or (old @route).is_passed_over(entry.name)
      }
    }
  }

  claim every Fs.list(_) returned answer {
    if answer is :ok(names) {
      every name in names {
        @route.history.given.has(prefix + system.raw_name_bytes(name))
          or (old @route).is_passed_over(system.raw_name_bytes(name))
      }
    }
  }

  claim @route.history.gone == before.gone
    or FileInfo.stat returned :failed(:missing) and @route.history.gone == before.gone + [next_path]

  // An entry has the details that the system gave, and one that's a folder is kept for later.
  claim before.folders.is_prefix_of(@route.history.folders)
  claim if succeeds and result is :entry(path, details) {
    FileInfo.stat returned :ok(details)
      and (details.kind != :folder or @route.history.folders.has(path))
  }

  // A folder's names are read to the end, unless it's gone or off the disk, or that's reported.
  claim @route.history.entered == before.entered
    or @route.history.entered == before.entered + [@route.prefix] and @route.is_reading
  claim if succeeds and old @route.is_reading {
    @route.is_reading and @route.history.entered == before.entered
      or has_no_more_names()
      or result is :unread_folder(_, _)
      or old @is_known_unread
      or is_checking and is_no_folder()
      or @is_beyond_disk(prefix)
  }

  finding = match @stage {
    :opening_top => @open_top()
    :finding_disk => @find_disk()
    :checking_top => @check_top()
    :copying => @read_earlier()
    :anchoring => @open_anchor()
    :checking_disk | :rechecking_disk => @check_disk()
    :below_other_disk => {
      @leave_unread()
      :nothing
    }
    :opening => @open_subfolder()
    :reading => @read_names()
    :listing_top | :listing => @list_unopened()
    :examining => @examine_next()
    :finished => panic("the walk is over")
  }

  @operations += 1
  @has_missed = proof_only(@has_missed or is_unreadable(finding))
  if @stage is :examining and @route.names.is_empty() { @move_on() }
  finding
}

// Whether `at` is this path in the tree. Stet follows no link below an open folder, and none that
// leads out of a path made by `inside`. Only the top itself is named in another way.
spec fn Walker.leads_to(self, at: At, path: [u8]) -> Bool {
  match at {
    :below(id, names) => any folder in @opened { folder.id == id and folder.prefix + names == path }
    :path(whole) => if path.is_empty() {
      whole == as_folder(@top)
    } else {
      whole == @top.inside(system.decode_file_name(path.strip_suffix("/") else path))
    }
    :in_parent(_, _) => false
  }
}

pub spec fn paths_in(finding: Finding) -> [List<u8>] {
  match finding {
    :entry(path, _) | :unexamined(path, _) => [path]
    :copied(copied) => paths_of(copied.record)
    :unread_folder(_, _) | :other_disk(_) | :vanished | :nothing => []
  }
}

spec fn paths_of(record: Record) -> [List<u8>] {
  if record.name is some(name) { [record.prefix + name] } else { [] }
}

pub spec fn is_unreadable(finding: Finding) -> Bool {
  finding is :unexamined(_, _) | :unread_folder(_, _)
    or finding is :copied(copied) and copied.record.error is not none
}

// The system has given the last of a folder's names, or said that there's no such folder.
spec fn has_no_more_names() -> Bool {
  FileInfo.read_names returned :ok([]) | :failed(:missing | :not_folder)
    or Fs.list returned :ok(_) | :failed(:missing | :not_folder)
    or Disk.open returned :failed(:missing | :not_folder)
}

spec fn is_no_folder() -> Bool {
  FileInfo.stat returned :failed(:missing | :not_folder)
    or FileInfo.stat_of returned :failed(:missing | :not_folder)
    or any FileInfo.stat(_, _) returned :ok(details) { details.kind is not :folder | :link }
}

spec fn Walker.was_told(self, check: Check) -> Bool {
  match check.id {
    some(id) => any FileInfo.stat_of(folder) returned :ok(details) {
      folder.id() == id
        and @opened.has(Opened { id, prefix: check.prefix })
        and details.device == check.device
    }
    none => any FileInfo.stat(at, _) returned :ok(details) {
      @leads_to(at, check.prefix) and details.device == check.device
    }
  }
}

fn Walker.open_top(edit self) -> Finding {
  proved require @stage is :opening_top

  match Disk.open(@locate(@route.prefix), :read, :default) {
    :ok(folder) => @end_opening(folder)
    :failed(:denied) => @end_opening(none)
    :failed(reason) => fail io.error(@top, reason)
  }

  :nothing
}

fn Walker.find_disk(edit self) -> Finding {
  proved require @stage is :finding_disk

  device = @ask_device() catch reason { fail io.error(@top, reason) }
  @stage = @reading_stage(is_open: @folder is not none)
  @disk = device
  :nothing
}

// That of the first folder on the way that hasn't been checked, or else of the current one.
fn Walker.prefix_to_check(self) -> [u8] {
  claim result.is_prefix_of(@route.prefix)
  claim if @clearance is :up_to(checked) { result.size >= checked }

  :up_to(size) = @clearance else return @route.prefix
  slash = @route.prefix[size..].find('/') else return @route.prefix
  @route.prefix[..size + slash + 1]
}

fn Walker.ask_device(edit self) -> Int {
  proved require @stage is :finding_disk | :checking_disk | :rechecking_disk
  claim if succeeds {
    @last_check == Check { id: @folder_id(), prefix: @prefix_to_check(), device: result }
  }

  device = @examine_folder().device
  @last_check = proof_only(some(Check { id: @folder_id(), prefix: @prefix_to_check(), device }))
  device
}

// Only the top may be a link.
fn Walker.examine_folder(self) -> Metadata {
  if @folder is some(folder) {
    return match FileInfo.stat_of(folder) {
      :ok(details) => details
      :failed(reason) => fail reason
    }
  }

  prefix = @prefix_to_check()
  at: At = if prefix.is_empty() { :path(as_folder(@top)) } else { @locate(prefix) }
  match FileInfo.stat(at, prefix.is_empty()) {
    :ok(details) if details.kind is :folder => details
    // This is what opening it would have said.
    :ok(details) => fail if details.kind is :link { FsError.denied } else { FsError.not_folder }
    :failed(reason) => fail reason
  }
}

// Being open doesn't show that it can be read, since Stet also opens a folder that may only be
// written and searched. In a resumed walk its turn may be over, so it mustn't be read just to see.
fn Walker.check_top(edit self) -> Finding {
  proved require @stage is :checking_top

  if FileInfo.check_access(as_folder(@top), :read) is :failed(reason) {
    fail io.error(@top, reason)
  }

  @stage = if @earlier is none { :reading } else { :copying }
  :nothing
}

fn Walker.read_earlier(edit self) -> Finding {
  proved require @stage is :copying

  edit source = @earlier else panic("it's kept until it has been copied")
  source.read_piece()
  if source.is_at_end {
    @earlier = none
    @stage = if @folder is none {
      approach_stage(@anchors, @route.prefix, @clearance)
    } else {
      :reading
    }
  }

  :nothing
}

// Takes the next line that has been read of the earlier inventory. That isn't an operation, and
// all of them have to be taken before the next one.
pub fn Walker.copy_line(edit self) -> Finding? {
  claim never uses files

  if not @is_copying() { return none }

  edit source = @earlier else panic("it's kept until it has been copied")
  copied = try source.next_line(@route.prefix)
  number = source.lines
  @follow(copied.record) catch flaw { fail earlier.Refusal.bad_line(number, flaw) }
  :copied(copied)
}

// Takes the route to where the earlier walk was when it printed this line. The route only goes
// forward, and only into folders that it has been told of, so no other line can be followed.
fn Walker.follow(edit self, record: Record) {
  proved require @stage is :copying

  // As for a step, the route lists just the line's entry, and keeps a folder for later.
  spec paths = paths_of(record)
  claim @route.history.listed == old @route.history.listed + if succeeds { paths } else { [] }
  claim if succeeds and record.is_folder {
    every path in paths { @route.history.folders.has(path) }
  }

  // What the earlier walk missed, this one has missed too.
  claim @has_missed == (old @has_missed or succeeds and record.error is not none)

  while @route.prefix != record.prefix {
    invariant @stage is :copying and @has_missed == old @has_missed
    invariant @route.history.listed == old @route.history.listed

    @spared += operations_per_folder + if @is_one_disk() { disk_checks_per_folder } else { 0 }
    @start_examining()
    @move_on()
    if @is_finished() { fail Flaw.out_of_order }
    @stage = :copying
  }

  if record.name is some(name) {
    if name == @route.last_copied { fail Flaw.repeated }
    if name < @route.last_copied { fail Flaw.out_of_order }
    @route.copy_entry(name, record.is_folder)
    @spared += 1
  } else {
    if @is_known_unread { fail Flaw.repeated }
    @is_known_unread = true
  }

  @has_missed = proof_only(@has_missed or record.error is not none)
}

// No link is followed from an anchor, so a folder that's swapped for one can't lead out of the
// tree. If the top wasn't opened there may be no anchor, and `inside` keeps the path in the tree.
fn Walker.locate(self, path: [u8]) -> At {
  proved require if @anchors.last() is some(anchor) {
    @route.prefix[..anchor.prefix_size].is_prefix_of(path)
  }

  claim @leads_to(result, path)

  if @anchors.last() is some(anchor) { return anchor.folder.below(path[anchor.prefix_size..]) }
  if path.is_empty() { return :path(as_folder(@top)) }
  names = system.decode_file_name(path.strip_suffix("/") else path)
  :path(@top.inside(names) else panic("each name came from a listing"))
}

// A slash at the end asks for a folder. So does "/.", and Stet refuses a slash after that.
fn as_folder(path: Path) -> Path {
  if path.display().ends_with("/.") { path } else { "{path}/" }
}

// What comes next on the way to a folder. An anchor is checked before it's opened, too.
fn approach_stage(anchors: [Anchor], prefix: [u8], clearance: Clearance) -> Stage {
  if clearance is :other_disk(_) { return :below_other_disk }
  size = missing_anchor(anchors, prefix) else return opening_stage(prefix, clearance)
  if clearance.falls_short_of(size) { :checking_disk } else { :anchoring }
}

fn opening_stage(prefix: [u8], clearance: Clearance) -> Stage {
  if clearance.falls_short_of(prefix.size) { :checking_disk } else { :opening }
}

fn Clearance.falls_short_of(self, prefix_size: Size) -> Bool {
  self is :up_to(size) and size < prefix_size
}

// What's left of it once the walk has gone back up to a folder.
fn Clearance.back_at(self, prefix_size: Size) -> Clearance {
  if self is :up_to(size) | :other_disk(size) and size > prefix_size {
    :up_to(prefix_size)
  } else {
    self
  }
}

// A resumed walk hasn't opened the folders above the current one. This is the size of the prefix of
// the first that should have been an anchor.
fn missing_anchor(anchors: [Anchor], prefix: [u8]) -> Size? {
  least = (anchors.last()?.prefix_size else 0) + anchor_spacing
  if least >= prefix.size { return none }
  least + try prefix[least - 1..prefix.size - 1].find('/')
}

fn Walker.open_anchor(edit self) -> Finding {
  proved require @stage is :anchoring

  prefix_size = missing_anchor(@anchors, @route.prefix) else panic("that's why it's anchoring")
  match Disk.open(@locate(@route.prefix[..prefix_size]), :read, :default) {
    :ok(folder) => {
      @opened =
        proof_only(@opened + [Opened { id: folder.id(), prefix: @route.prefix[..prefix_size] }])
      @anchors.push(Anchor { folder, prefix_size })
      @stage = approach_stage(@anchors, @route.prefix, @clearance)
    }
    :failed(:missing | :not_folder) => {
      @start_examining()
      return :vanished
    }
    // The current folder may still be in reach, and is reported if it isn't.
    :failed(_) => @stage = opening_stage(@route.prefix, @clearance)
  }

  :nothing
}

fn Walker.check_disk(edit self) -> Finding {
  proved require @stage is :checking_disk | :rechecking_disk

  size = @prefix_to_check().size
  device = @ask_device() catch reason {
    @leave_unread()
    return @folder_failure(reason)
  }

  if device != @disk {
    @leave_unread()
    @clearance = :other_disk(size)
    return :other_disk(line.folder_path(@route.prefix[..size]))
  }

  @stage = if @stage is :checking_disk {
    approach_stage(@anchors, @route.prefix, :up_to(size))
  } else {
    @reading_stage(is_open: @folder is not none)
  }

  @clearance = :up_to(size)
  :nothing
}

fn Walker.leave_unread(edit self) {
  proved require @stage is :checking_disk | :below_other_disk | :rechecking_disk

  @start_examining()
  @folder = none
}

fn Walker.open_subfolder(edit self) -> Finding {
  proved require @stage is :opening

  match Disk.open(@locate(@route.prefix), :read, :default) {
    :ok(folder) => @end_opening(folder)
    :failed(:denied) => @end_opening(none)
    :failed(reason) => {
      @start_examining()
      return @folder_failure(reason)
    }
  }

  :nothing
}

// There's no folder if opening it was denied.
fn Walker.end_opening(edit self, take folder: OpenFile?) {
  proved require @stage is :opening_top | :opening

  @stage = if not @is_one_disk() {
    @reading_stage(is_open: folder is not none)
  } else if @has_begun() {
    :rechecking_disk
  } else {
    :finding_disk
  }

  if folder is some(open) {
    @opened = proof_only(@opened + [Opened { id: open.id(), prefix: @route.prefix }])
  }

  @folder = folder
}

// How a folder's turn goes on, once nothing keeps it from being read.
fn Walker.reading_stage(self, is_open: Bool) -> Stage {
  if @has_begun() {
    return if is_open { :reading } else { :listing }
  }

  if @earlier is none and not is_open { :listing_top } else { :checking_top }
}

fn Walker.read_names(edit self) -> Finding {
  proved require @stage is :reading

  folder = @folder else panic("a folder is open while it's read")
  finding: Finding = match FileInfo.read_names(folder, false) {
    :ok(batch) if not batch.is_empty() => {
      @route.add_names(batch.map(entry => entry.name))
      @likely_subfolders += batch.count(entry => entry.kind is :folder)
      return :nothing
    }
    :ok(_) => :nothing
    :failed(reason) => @folder_failure(reason)
  }

  @start_examining()
  finding
}

fn Walker.list_unopened(edit self) -> Finding {
  proved require @stage is :listing_top | :listing

  names = list_names(@locate(@route.prefix)) catch reason {
    if not @has_begun() { fail io.error(@top, reason) }
    @start_examining()
    return @folder_failure(reason)
  }

  @route.add_names(names)
  @start_examining()
  :nothing
}

// Unlike the other operations this one can wait, and the end of a stretch mustn't cut it short.
fn list_names(folder: At) -> List<List<u8>> {
  match tasks.uncanceled(forever, () => Fs.list(folder)) {
    :ok(names) => names.map(name => system.raw_name_bytes(name))
    :failed(reason) => fail reason
    :timed_out | :canceled => fail FsError.busy
    :malformed => fail FsError.other
  }
}

fn Walker.start_examining(edit self) {
  proved require @route.is_reading and @stage is not :opening_top | :finding_disk

  @route.end_names()
  @stage = :examining
}

fn Walker.folder_failure(self, reason: FsError) -> Finding {
  if reason is :missing | :not_folder { return :vanished }
  if @is_known_unread { return :nothing }
  :unread_folder(line.folder_path(@route.prefix), reason)
}

fn Walker.examine_next(edit self) -> Finding {
  proved require @stage is :examining

  name = @route.next_name()
  path = concat([@route.prefix, name])
  at = if @folder is some(folder) { folder.entry(name) } else { @locate(path) }
  answer = FileInfo.stat(at, false)
  @route.pass(sighting_of(answer))
  match answer {
    :ok(details) => :entry(path, details)
    :failed(:missing) => :vanished
    :failed(reason) => :unexamined(path, reason)
  }
}

fn sighting_of(answer: FileInfo.stat) -> Sighting {
  match answer {
    :ok(details) if details.kind is :folder => :folder
    :failed(:missing) => :gone
    else => :other
  }
}

// Leaves the current folder, and chooses the next one to open.
fn Walker.move_on(edit self) {
  proved require @stage is :examining and @route.names.is_empty()
  claim @route.history == old @route.history
    or @route.is_reading and @route.history == (old @route.history).after_entering(@route.prefix)
  claim @is_one_disk() == (old self).is_one_disk()

  @route.turn_to_subfolders(@operations + @spared)
  @likely_subfolders = 0
  @is_known_unread = false
  if @folder.take() is some(folder) and @needs_anchor() {
    @anchors.push(Anchor { folder, prefix_size: @route.prefix.size })
  }

  while not @route.is_finished() {
    invariant @has_anchors_on_route() and @is_one_disk() == (old self).is_one_disk()

    if @route.enter_subfolder() {
      @folders_entered += 1
      @stage = approach_stage(@anchors, @route.prefix, @clearance)
      return
    }

    @route.leave_folder()
    @anchors.retain(anchor => anchor.prefix_size <= @route.prefix.size)
    @clearance = @clearance.back_at(@route.prefix.size)
  }

  @stage = :finished
}

fn Walker.needs_anchor(self) -> Bool {
  anchor = @anchors.last() else return true
  @route.prefix.size - anchor.prefix_size >= anchor_spacing
}

// A guess, since folders that haven't been opened may hold anything. While it's copying, it can't
// tell what will be left to walk, so this is only for the copying.
pub fn Walker.operations_left(self) -> F64 {
  if @earlier is some(source) { return F64(source.reads_left()) }

  var branches = @route.levels.map(level => if level.entered == 0 {
    Branch { entered: 0, waiting: max(@likely_subfolders, level.subfolders.size), spent: 0 }
  } else {
    Branch {
      entered: level.entered,
      waiting: level.subfolders.size,
      spent: @operations + @spared - level.examined_at,
    }
  })

  // Nothing is known yet of a folder that has given no names, so it counts as still waiting.
  if @stage is :anchoring | :checking_disk | :opening | :rechecking_disk | :reading | :listing
      and @route.names.is_empty()
      and branches.size > 1 {
    branches.truncate(branches.size - 1)
    edit parent = branches[branches.size - 1]
    parent.entered -= 1
    parent.waiting += 1
  }

  forecast.operations_left(branches, @route.names.size, @folders_entered)
}
