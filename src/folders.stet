// Keeps a run to the folders of the destination that the plan found or that the run has made. Any
// other is someone else's, even if it has taken the name of one of those.
import file_details
import io
import unix { FileInfo }
import ./destination { Destination }
import ./paths { split_path }
import ./problem { Problem }

// An inode's number is soon used again, so the time at which the folder was made counts too, or
// failing that, its owner.
pub type Identity { device: Int, inode: Int?, origin: Origin }

type Origin = made_at(nanoseconds: Int) | owned_by(user: Int)

fn identity_of(to: Destination, folder: io.Folder) -> Identity {
  found = file_details.metadata_of(folder)
  created = match FileInfo.id_of(folder.handle) {
    :ok(id) => id.created
    :unsupported => none
    :failed(reason) => fail folder.error("", reason)
  }

  Identity {
    device: found.device,
    inode: if to.has_lasting_inodes { found.inode } else { none },
    origin: if created is some(time) { :made_at(time) } else { :owned_by(found.user) },
  }
}

pub fn identity_at(to: Destination, path: Str) -> Identity {
  identity_of(to, to.folder.subfolder(path))
}

fn made_by_another(to: Destination, path: Str) -> Problem {
  problem.at(to.folder, path, "someone else has made it since the plan, so it's left alone")
}

// The folders whose steps have been carried out, by their paths.
pub type Folders { known: Map<Text, Identity> = Map() }

pub fn Folders.new() -> Folders { Folders {} }

// Fails unless the folder at `path` is the run's, and so is each one above it.
pub fn Folders.open(self, to: Destination, path: Str) -> io.Folder {
  claim never uses files except [files.read]

  (above, name) = split_path(path)
  folder = if above.is_empty() {
    to.folder.subfolder(name)
  } else {
    @open(to, above).subfolder(name)
  }

  if @known.get(path) != identity_of(to, folder) { fail made_by_another(to, path) }

  folder
}

// Fails unless each folder above `path` is the run's.
pub fn Folders.check_above(self, to: Destination, path: Str) {
  (above, _) = split_path(path)
  if not above.is_empty() { _ = @open(to, above) }
}

// On a disk that ignores case, an earlier step may have made the folder under another spelling.
fn Folders.has_by_another_name(self, to: Destination, path: Str, found: Identity) -> Bool {
  (above, name) = split_path(path)
  not to.names(above).has(name) and @known.any((_, known) => known == found)
}

// Makes the folder at `path`, unless it's there and is the one that the plan found.
pub fn Folders.add(edit self, to: Destination, path: Str, planned: Identity?) {
  is_new = to.make_folder(path)
  found = identity_at(to, path)
  if not (is_new or found == planned or @has_by_another_name(to, path, found)) {
    fail made_by_another(to, path)
  }

  @known[path] = found
}
