// Gives a copy the source's permissions, owner and modification time, as far as the user may.
import file_details { Opened }
import io
import unix { FileInfo, Metadata }

// A folder's owner keeps these, so that a later run can replace what's in it.
const owner_rights = 0o700

const acl_attribute = "system.posix_acl_access"

// The size of the ACL that a copy of the file or folder at `path` would get, or 0 if it has none.
pub fn acl_size(top: io.Folder, path: Str, original: Metadata) -> Size {
  found = match original.kind {
    :file => FileInfo.get_attribute(top.open(path).handle, acl_attribute)
    :folder if path.is_empty() => FileInfo.get_attribute(top.handle, acl_attribute)
    :folder => FileInfo.get_attribute(top.subfolder(path).handle, acl_attribute)
    else => return 0
  }

  match found {
    :ok(acl) => acl.size
    :failed(:missing | :unsupported) => 0
    :failed(reason) => fail top.error(path, reason)
  }
}

// Returns false if the user or the disk doesn't allow the change.
fn is_allowed(change: fn() -> Bool fails io.Error) -> Bool {
  change() catch io.Error { reason: :denied | :unsupported, .. } { false }
}

// Returns false if something couldn't be kept. Set-user-ID bits are never copied, since the copy
// may have another owner.
pub fn pass_on(from: any Opened, to: any Opened, original: Metadata) -> Bool {
  claim never uses files except [
    files.read,
    file_details.copy_permissions,
    file_details.set_metadata,
  ]

  has_rights = is_allowed(() => {
    if not file_details.copy_permissions(from, to) { return false }

    // This keeps the sticky bit too, without which a shared folder's files are anyone's to remove.
    if original.kind is :folder {
      file_details.set_metadata(to, mode: original.mode | owner_rights)
    }

    true
  })

  has_time = is_allowed(() => {
    file_details.set_metadata(to, modified: original.modified)
    true
  })

  has_rights and has_time
}
