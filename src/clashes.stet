// Decides what to do when the destination already has something under a name.
import unix { Metadata }

pub table Clash | message: Str {
  exists        | "it's already there, and --replace wasn't given"
  not_a_folder  | "it's in the way of a folder"
  not_a_file    | "it's in the way, and isn't a file or a link"
  other_disk    | "it's on another disk than the rest of the destination"
  same_folder   | "it's the source's own folder, by another name"
}

// `device` is the disk that was measured. A link is never followed, so it can't stand for a folder.
pub fn find(original: Metadata, existing: Metadata, device: Int, may_replace: Bool) -> Clash? {
  // Only a folder can be shared, and only a file or a link can be replaced, if the user asked.
  claim if result is none {
    if original.kind is :folder {
      existing.kind is :folder
    } else {
      may_replace and existing.kind is :file | :link
    }
  }

  if original.kind is :folder {
    if existing.kind is not :folder { return :not_a_folder }
    if existing.device != device { return :other_disk }
    return if existing.is_same_file(original) { :same_folder } else { none }
  }

  if existing.kind is not :file | :link { return :not_a_file }

  if may_replace { none } else { :exists }
}
