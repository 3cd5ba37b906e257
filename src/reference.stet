// Chooses what the reference lookups look up.
//
// A folder is usually answered from memory, and says little about the disk. So unless the user has
// named a reference, the lookups move to a file that the walk has found, and follow the walk from
// one disk to the next. Where their sandbox can't open the folder, they only look up its name.
//
// A file's details don't show whether the lookups may open it, or whether reading it needs the
// disk. So each candidate is tried with a lookup first. One that's written to is given up.
import unix { Metadata }
import ./lookups { Found, Reach }
import ./walker { Finding }

// Trying them all takes about half as long as a pause.
const max_spares = 8

pub data Tried { file: Found, reach: Reach }

pub type Target = named | top_folder | top_name | found(Found)

// The oldest file is the least likely to be in use. Old files are often alike, though, so the
// spares are drawn at random from all of the `count` files that were found.
data Candidates { oldest: Found, spares: List<Found> = [], count: Int = 0 }

pub type Reference {
  pub readonly target: Target,
  candidates: Candidates? = none,
  standbys: List<Found> = [],  // the candidates of the latest round that had any
}

pub fn Reference.new(is_named: Bool) -> Reference {
  Reference { target: if is_named { :named } else { :top_folder } }
}

// This is for good, since the lookups couldn't open any file that the walk might find.
pub fn Reference.keep_to_name(edit self) { @target = :top_name }

// Keeps some of this round's files on the disk that's being walked. A walk that stays on one disk
// may still find a file that's mounted from another, whose lookups wouldn't feel the walk.
pub fn Reference.consider(edit self, finding: Finding, only_disk: Int? = none) {
  :entry(path, details) = finding else return
  if not may_start_on_disk(details) { return }
  if only_disk is some(disk) and details.device != disk { return }

  file = Found {
    path,
    device: details.device,
    modified: details.modified,
    changed: details.changed,
  }

  if @candidates?.oldest.device != file.device { @candidates = Candidates { oldest: file } }
  if edit @candidates is some(candidates) { candidates.add(file) }
}

// The first block of an empty or sparse file may be read without the disk.
fn may_start_on_disk(details: Metadata) -> Bool {
  details.kind is :file and details.size > 0 and details.blocks >= details.size.ceil_div(512)
}

fn Candidates.add(edit self, file: Found) {
  if file.modified.seconds < @oldest.modified.seconds { @oldest = file }
  @count += 1
  if @spares.size < max_spares {
    @spares.push(file)
  } else if edit @spares.get(Random.below(@count)) is some(spare) {
    spare = file
  }
}

// Called between rounds, with the reach of the latest lookup. Returns the files to try, oldest
// first, or none if the target will do.
pub fn Reference.take_candidates(edit self, reach: Reach) -> List<Found> {
  candidates = @candidates.take() else return if reach is :written { copy @standbys } else { [] }
  @standbys = [candidates.oldest]
  for spare in candidates.spares.sorted_by(spare => spare.modified.seconds) {
    @standbys.push_unique(spare)
  }

  will_do = match @target {
    :named => reach != :nothing
    :top_folder => false
    :top_name => true
    :found(current) => reach is :disk and current.device == candidates.oldest.device
  }

  if will_do { [] } else { @standbys }
}

// Called once the candidates have been tried. Returns true if the target has changed.
pub fn Reference.review(edit self, reach: Reach, tried: [Tried]) -> Bool {
  @target = better_target(@target, reach, tried) else return false
  true
}

fn better_target(target: Target, reach: Reach, tried: [Tried]) -> Target? {
  // It never moves to a file that the lookups couldn't open, or that has been written to.
  claim if result is some(:found(file)) {
    tried.any(it => it.file == file and it.reach is :disk | :name_only)
  }

  // It doesn't stay with one that has been written to.
  claim if target is :found(_) and reach is :written { result is not none }

  // Nor does it pass over a chance to time the disk.
  claim if tried.any(it => it.reach is :disk) {
    result is some(:found(file)) and tried.has(Tried { file, reach: :disk })
  }

  if tried.first_where(it => it.reach is :disk) is some(best) { return :found(best.file) }

  // The kernel doesn't count the reads on every kind of disk, so a file that opens is next best.
  is_lost = reach is :written | :nothing
  if tried.first_where(it => it.reach is :name_only) is some(opened) {
    is_as_good = target is :found(current) and current.device == opened.file.device and not is_lost
    return if is_as_good { none } else { :found(opened.file) }
  }

  if is_lost and target is :named | :found(_) { :top_folder } else { none }
}
