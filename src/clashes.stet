// Decides what to do when the destination already has something under a name.
import unix { Metadata }

pub table Clash  | message: Str {
  exists         | "it's already there, and --replace wasn't given"
  not_a_folder   | "it's in the way of a folder"
  not_a_file     | "it's in the way, and isn't a file or a link"
  other_disk     | "it's on another disk than the rest of the destination"
  same_folder    | "it's the source's own folder, by another name"
  other_spelling | "the destination has this name with another spelling, and can't hold both"
  link_over_mark | "it's marked, so a link can't take its place"
}

// What the destination has under a name. On a disk that ignores case, a name can lead to an entry
// that its folder lists with another spelling.
pub data Occupant { entry: Metadata, has_same_spelling: Bool, is_marked: Bool }

// `device` is the disk that was measured. A link is never followed, so it can't stand for a folder.
pub fn find(original: Metadata, occupant: Occupant, device: Int, may_replace: Bool) -> Clash? {
  // Only a folder can be shared, and only a file or a link can be replaced, if the user asked.
  claim if result is none {
    if original.kind is :folder {
      occupant.entry.kind is :folder
    } else {
      may_replace and occupant.entry.kind is :file | :link
    }
  }

  existing = occupant.entry
  if original.kind is :folder {
    if existing.kind is not :folder { return :not_a_folder }
    if existing.device != device { return :other_disk }
    if existing.is_same_file(original) { return :same_folder }
  } else {
    if existing.kind is not :file | :link { return :not_a_file }
    if not may_replace { return :exists }
  }

  // Two names would share one file, or a file would be hidden from its mark.
  if not occupant.has_same_spelling { return :other_spelling }

  if original.kind is :link and existing.kind is :file and occupant.is_marked {
    return :link_over_mark
  }

  none
}

// The paths of SOURCE and DEST don't overlap, but one folder may be mounted at both.
pub fn find_at_top(original: Metadata, existing: Metadata) -> Clash? {
  if existing.is_same_file(original) { :same_folder } else { none }
}
