// Gives a copy the source's permissions, owner and modification time, as far as the user may.
import file_details { Opened }
import io
import system { FileTime }
import unix { FileInfo, Metadata }

// A folder's owner keeps these, so that a later run can replace what's in it.
const owner_rights = 0o700

const acl_attribute = "system.posix_acl_access"

// The ACL of the file or folder at `path`, which is empty if it has none.
pub fn acl_at(top: io.Folder, path: Str, entry: Metadata) -> List<u8> {
  found = match entry.kind {
    :file => FileInfo.get_attribute(top.open(path).handle, acl_attribute)
    :folder if path.is_empty() => FileInfo.get_attribute(top.handle, acl_attribute)
    :folder => FileInfo.get_attribute(top.subfolder(path).handle, acl_attribute)
    else => return []
  }

  match found {
    :ok(acl) => acl
    :failed(:missing | :unsupported) => []
    :failed(reason) => fail top.error(path, reason)
  }
}

// All that `pass_on` can alter in a file.
pub data Details { mode: Int, acl: List<u8>, user: Int, group: Int, modified: FileTime }

pub fn details_at(top: io.Folder, path: Str, file: Metadata) -> Details {
  Details {
    mode: file.mode,
    acl: acl_at(top, path, file),
    user: file.user,
    group: file.group,
    modified: file.modified,
  }
}

// What a copy of the file at `path` gets, if the user and the disk allow it all.
pub fn details_for_copy(top: io.Folder, path: Str, original: Metadata) -> Details {
  Details { ..details_at(top, path, original), mode: original.mode & 0o777 }
}

// Returns false if the user or the disk doesn't allow the change.
fn is_allowed(change: fn() -> Bool fails io.Error) -> Bool {
  change() catch io.Error { reason: :denied | :unsupported, .. } { false }
}

// Returns false if something couldn't be kept. Set-user-ID bits are never copied, since the copy
// may have another owner.
pub fn pass_on(from: any Opened, to: any Opened, original: Metadata) -> Bool {
  claim never uses files except [
    files.read,
    file_details.copy_permissions,
    file_details.set_metadata,
  ]

  has_rights = is_allowed(() => {
    if not file_details.copy_permissions(from, to) { return false }

    // This keeps the sticky bit too, without which a shared folder's files are anyone's to remove.
    if original.kind is :folder {
      file_details.set_metadata(to, mode: original.mode | owner_rights)
    }

    true
  })

  has_time = is_allowed(() => {
    file_details.set_metadata(to, modified: original.modified)
    true
  })

  has_rights and has_time
}

// Does the same for the earlier copy at `path` below `to`, unless it has it all already.
pub fn renew(
  from: io.Folder,
  to: io.Folder,
  path: Str,
  original: Metadata,
  existing: Metadata,
) -> Bool {
  claim never uses files except [files.read, file_details.set_metadata, pass_on, io.File.sync]

  wanted = details_for_copy(from, path, original)
  had: Details? = details_at(to, path, existing) catch io.Error { reason: :denied, .. } { none }
  if had == wanted { return true }

  // It starts as private as a draft, so it can be opened, and isn't left open to the wrong group.
  _ = is_allowed(() => {
    file_details.set_metadata(to, path, mode: 0o600)
    true
  })

  file = to.open(path) catch io.Error { reason: :denied, .. } { return false }
  is_exact = pass_on(from.open(path), file, original)
  file.sync()
  is_exact
}
