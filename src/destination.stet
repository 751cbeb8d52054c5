// The folder that the copy goes into. A file is built there as a draft, and gets its real name only
// when it's whole.
import file_details
import io
import system { Fs }
import unix { FileControl, FileInfo, Metadata }
import ./exclusions { Exclusions }
import ./extents { Extents, Offset }
import ./kernel
import ./problem { Problem }
import ./source { Source }

// There's one draft at a time, so one name will do, and the next run knows what a crash left.
pub const draft_name = ".holecopy-draft"

pub type Destination {
  pub readonly folder: io.Folder,
  pub readonly is_new: Bool,  // this run made the folder
  pub readonly has_lasting_inodes: Bool,
  real_path: Text,
  lock: io.Lock,
}

fn is_within(real_path: Str, real_folder: Str) -> Bool {
  "{real_path}/".starts_with("{real_folder.trim_suffix("/")}/")
}

fn real_parent(path: Path) -> Text {
  parent = match FileInfo.open_parent(path, :read) {
    :ok(folder) => folder
    :failed(reason) => fail io.error(path, reason)
  }

  match FileInfo.real_path_of(parent) {
    :ok(text) => text
    :failed(reason) => fail io.error(path, reason)
  }
}

// io.is_within would need the right to edit the source, which this program doesn't have.
fn overlaps(path: Path, real_source: Str) -> Bool {
  if not io.exists(path) { return is_within(real_parent(path), real_source) }

  real_path = io.real_path(path)
  is_within(real_path, real_source) or is_within(real_source, real_path)
}

// Returns false if another run got there first.
fn try_to_make(path: Path) -> Bool {
  file_details.make_folder(path, 0o700) catch io.Error { reason: :exists, .. } { return false }
  true
}

// Returns false if it was there already.
fn make_if_missing(path: Path) -> Bool {
  is_new = not io.exists(path) and try_to_make(path)

  // A run that was killed may have made it, and a power cut would then take the whole copy.
  if not is_new { io.sync_parent(path) }
  is_new
}

// A disk that counts no inodes, such as exFAT, may make up their numbers, and change them in a run.
fn counts_inodes(path: Path) -> Bool {
  match FileInfo.disk_space(path) {
    :ok(disk) => disk.files > 0
    :failed(reason) => fail io.error(path, reason)
  }
}

// Every run needs the draft's name, so two things are refused if the source has it too. It can't be
// copied, which the planner asks here. And if it's excluded, what the destination has under it
// can't be removed like a draft that a crash left, which `open` sees to.
pub fn check_not_draft(from: Source, path: Str) {
  if path == draft_name {
    fail problem.at(from.folder, path, "this name is kept for unfinished copies")
  }
}

// Makes the folder if it's missing, and keeps other runs out until the result is dropped.
pub fn open(path: Path, from: Source, exclusions: Exclusions = Exclusions([])) -> Destination {
  is_draft_excluded = exclusions.has(draft_name) and from.folder.stat(draft_name) is not none
  if overlaps(path, from.real_path) {
    fail Problem {
      message: "the source and the destination can't be the same, or one inside the other",
    }
  }

  is_new = make_if_missing(path)
  folder = io.Folder.open_to_edit(path)
  lock = folder.lock(wait: 0s) catch io.Error { reason: :busy, .. } {
    fail problem.at(folder, "", "another run is using it")
  }

  if is_draft_excluded and folder.stat(draft_name) is not none {
    fail problem.at(folder, draft_name, "it's excluded, but the run needs its name. Move it away")
  }

  var opened = Destination {
    folder,
    is_new,
    real_path: io.real_path(path),
    has_lasting_inodes: counts_inodes(path),
    lock,
  }

  opened.remove_draft()
  opened
}

pub fn Destination.top(self) -> kernel.Top { kernel.Top { folder: @folder, real_path: @real_path } }

// The names in a folder, as the disk spells them. There are none if the folder is missing.
pub fn Destination.names(self, folder: Str) -> Set<Text> {
  if @folder.stat(folder) is none { Set() } else { Set.of(@folder.list_names(folder)) }
}

pub fn Destination.metadata(self, path: Str) -> Metadata {
  file_details.metadata_in(@folder, path) else fail @folder.error(path, :missing)
}

pub fn Destination.has_link(self, path: Str, target: [u8]) -> Bool {
  claim if succeeds and result {
    any file_details.link_target_in(top, asked) returned found {
      top.name == @folder.name and asked == path and found == target
    }
  }

  file_details.metadata_in(@folder, path)?.kind == :link
    and file_details.link_target_in(@folder, path) == target
}

// Returns false if the name is taken, which `make_folders` wouldn't tell. The folder is private
// until it's finished.
pub fn Destination.make_folder(self, path: Str) -> Bool {
  claim never uses files except [files.read, Fs.mkdir]
  claim before io.Folder.with_parent<Bool>(top, asked, _) {
    top.name == @folder.name and asked == path
  }

  @folder.with_parent(path, (parent, name) => {
    match Fs.mkdir(parent.handle.entry(system.raw_name_bytes(name)), :mode(0o700)) {
      :done => true
      :failed(:exists) => false
      :failed(reason) => fail reason
    }
  })
}

pub fn Destination.remove_draft(self) { @folder.remove(draft_name, durable: false) }

// Calls `make`, and then removes whatever draft it has left. The user knows nothing of drafts, so a
// failure of the draft is reported under `path`.
pub fn Destination.drafting<T: Owned>(
  self,
  path: Str,
  make: fn() -> T fails io.Error | Problem,
) -> T {
  made = make() catch failure {
    // The first failure is the one to report, and the next run removes the draft anyway.
    @remove_draft() catch _ {}
    if failure is io.Error(e) and e.path == @folder.name_of(draft_name) {
      fail @folder.error(path, e.reason)
    }

    fail failure
  }

  @remove_draft()
  made
}

// Only this user can read it until it gets the source's permissions.
pub fn Destination.new_draft(self) -> io.File { @folder.create_new(draft_name, none, mode: 0o600) }

// The target is kept exactly, wherever it leads.
pub fn Destination.new_draft_link(self, target: [u8]) {
  claim if succeeds {
    any FileControl.any_link_in(made, _, _) returned :done { made == target }
  }

  if FileControl.any_link_in(target, @folder.handle, draft_name.bytes) is :failed(reason) {
    fail @folder.error(draft_name, reason)
  }
}

// Some file systems make holes of the zeros that are written to them.
pub fn Destination.has_holes(self, draft: io.File, length: Offset) -> Bool {
  claim if succeeds and not result {
    any kernel.map(top, path, _, _) returned found {
      top.folder.name == @folder.name
        and path == draft_name
        and every at in 0..length { extents.is_covered(found.data, at) }
    }
  }

  found = kernel.map(@top(), draft_name, file_details.metadata_of(draft), length)
  Extents.of(found.data) != Extents.whole(length)
}

// Whether the draft has been renamed to `path`.
pub spec fn Destination.has_published(self, path: Str) -> Bool {
  (any io.Folder.rename(top, from, to, _, into) returned _ {
    top.name == @folder.name and from == draft_name and to == path and into is none
  })
    or any io.Folder.rename_new(top, from, to, _, into) returned _ {
      top.name == @folder.name and from == draft_name and to == path and into is none
    }
}

// The new name is durable once its folder has been synced.
pub fn Destination.publish(self, path: Str, may_replace: Bool) {
  claim if succeeds { @has_published(path) }
  claim io.Folder.rename.calls.size + io.Folder.rename_new.calls.size <= 1
  claim never uses files except [io.Folder.rename, io.Folder.rename_new]

  if may_replace {
    @folder.rename(draft_name, path, durable: false)
  } else {
    @folder.rename_new(draft_name, path, durable: false)
  }
}
