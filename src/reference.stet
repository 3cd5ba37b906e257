// Chooses what the reference lookups look up.
//
// A folder is usually answered from memory, and says little about the disk. So unless the user has
// named a reference, the lookups move to a file that the walk has found, and follow the walk from
// one disk to the next. Where their sandbox can't open the folder, they only look up its name.
import unix { Metadata }
import ./walker { Finding }

pub data Found { path: List<u8>, device: Int, modified: Int }

pub type Target = named | top_folder | top_name | found(Found)

pub type Reference { pub readonly target: Target, candidate: Found? = none }

pub fn Reference.new(is_named: Bool) -> Reference {
  Reference { target: if is_named { :named } else { :top_folder } }
}

// This is for good, since the lookups couldn't open any file that the walk might find.
pub fn Reference.keep_to_name(edit self) { @target = :top_name }

// Keeps the oldest file on the disk that's being walked, as the least likely to be in use.
pub fn Reference.consider(edit self, finding: Finding) {
  :entry(path, details) = finding else return
  if not starts_on_disk(details) { return }

  modified = details.modified.seconds
  if @candidate is some(best) and best.device == details.device and best.modified <= modified {
    return
  }

  @candidate = Found { path, device: details.device, modified }
}

// The first block of an empty or sparse file may be read without the disk.
fn starts_on_disk(details: Metadata) -> Bool {
  details.kind is :file and details.size > 0 and details.blocks >= details.size.ceil_div(512)
}

// Called between rounds. Returns true if the target has changed.
pub fn Reference.review(edit self, is_lost: Bool) -> Bool {
  next = better_target(@target, @candidate.take(), is_lost) else return false
  @target = next
  true
}

fn better_target(target: Target, candidate: Found?, is_lost: Bool) -> Target? {
  found = candidate
    else return if is_lost and target is :named | :found(_) { :top_folder } else { none }
  is_better = match target {
    :named => is_lost
    :top_folder => true
    :top_name => false
    :found(current) => is_lost or current.device != found.device
  }

  if is_better { :found(found) } else { none }
}
