// The C side of kernel.stet. It opens files only to read, and never reads their bytes.
#include <errno.h>
#include <fcntl.h>
#include <limits.h>
#include <linux/fiemap.h>
#include <linux/fs.h>
#include <string.h>
#include <sys/ioctl.h>
#include <sys/resource.h>
#include <sys/stat.h>
#include <unistd.h>
#include "stet.h"

enum { extents_per_call = 256, max_links = 40 };  // Linux follows no more links than that.

static char *c_string(Bytes bytes) {
  char *string = stet_allocate(bytes.size + 1);
  if (bytes.size > 0) memcpy(string, bytes.data, bytes.size);
  return string;
}

static void close_keeping_errno(int file) {
  int saved = errno;
  close(file);
  errno = saved;
}

// Opens `path` from `folder`, and closes the folder.
static int move_to(int folder, const char *path, int flags) {
  if (folder < 0) return -1;

  int file = openat(folder, path, flags | O_CLOEXEC);
  close_keeping_errno(folder);
  return file;
}

// Opens the folder that holds `*path`, and leaves only the last name there. It goes down one name at
// a time, so that no link is followed and the path may have any length.
static int open_parent(Bytes top, char **path) {
  int folder = open(c_string(top), O_PATH | O_DIRECTORY | O_CLOEXEC);
  while (strchr(*path, '/')) folder = move_to(folder, strsep(path, "/"), O_PATH | O_DIRECTORY | O_NOFOLLOW);
  return folder;
}

// O_NONBLOCK keeps a pipe that has taken the file's place from hanging the call.
static int open_by_name(Target target) {
  char *name = c_string(target.path);
  int folder = open_parent(target.top, &name);
  return move_to(folder, name, O_RDONLY | O_NOFOLLOW | O_NONBLOCK);
}

// Fails with ESTALE if another file has taken the target's place.
static int open_target(Target target) {
  int file = open_by_name(target);
  if (file < 0) return -1;

  struct stat status;
  if (fstat(file, &status) == 0) {
    if (status.st_dev == (uint64_t)target.device && status.st_ino == (uint64_t)target.inode) return file;
    errno = ESTALE;
  }
  close_keeping_errno(file);
  return -1;
}

// Adds the part of an extent that lies within the file's length.
static void add_extent(ExtentList *list, uint64_t start, uint64_t end, uint64_t length) {
  if (end > length) end = length;
  if (start < end) stet_push(list, (Extent){.start = start, .end = end});
}

// A file system that knows nothing of holes reports the whole file as data.
static bool find_data(int file, int64_t length, ExtentList *data) {
  for (off_t at = 0; at < length;) {
    off_t start = lseek(file, at, SEEK_DATA);
    if (start < 0 && errno == ENXIO) return true;  // Only a hole is left.
    if (start < 0 && errno != EINVAL) return false;

    off_t end = start < 0 ? length : lseek(file, start, SEEK_HOLE);
    if (end < 0) return false;

    // If the answers make no sense, reading all the rest is slow, but loses nothing.
    if (start < at || end <= start) {
      start = at;
      end = length;
    }
    add_extent(data, start, end, length);
    at = end;
  }
  return true;
}

// SEEK_HOLE counts preallocated space as a hole, so it takes FIEMAP to tell them apart. FIEMAP isn't
// trusted to find data, since it can miss writes that are still in memory.
static bool find_preallocated(int file, int64_t length, FileMap *map) {
  struct fiemap *batch = stet_allocate(sizeof *batch + extents_per_call * sizeof(struct fiemap_extent));
  for (uint64_t at = 0; at < (uint64_t)length;) {
    *batch = (struct fiemap){.fm_start = at, .fm_length = length - at, .fm_extent_count = extents_per_call};
    if (ioctl(file, FS_IOC_FIEMAP, batch) < 0) return errno == EOPNOTSUPP || errno == ENOTTY;

    uint64_t batch_start = at;
    for (uint32_t i = 0; i < batch->fm_mapped_extents; i++) {
      struct fiemap_extent *extent = &batch->fm_extents[i];
      at = extent->fe_logical + extent->fe_length;
      if (extent->fe_flags & FIEMAP_EXTENT_UNWRITTEN) add_extent(&map->preallocated, extent->fe_logical, at, length);
    }
    if (at <= batch_start) break;
  }
  map->knows_preallocated = true;
  return true;
}

static StetOutcome kernel_map(Target target, StetOutcome ok(FileMap result)) {
  int file = open_target(target);
  if (file < 0) return stet_fail("%s", strerror(errno));

  FileMap map = {0};
  bool is_mapped = find_data(file, target.length, &map.data) && find_preallocated(file, target.length, &map);
  close_keeping_errno(file);
  return is_mapped ? ok(map) : stet_fail("%s", strerror(errno));
}

// A seek is refused past the file system's largest file. Growing a file would show that too, but a
// disk without holes would write the whole length. A seek ignores the process's own limit.
static StetOutcome kernel_allows_length(Target target, StetOutcome ok(bool result)) {
  struct rlimit limit;
  if (getrlimit(RLIMIT_FSIZE, &limit) < 0) return stet_fail("%s", strerror(errno));
  if ((rlim_t)target.length > limit.rlim_cur) return ok(false);

  int file = open_target(target);
  if (file < 0) return stet_fail("%s", strerror(errno));

  bool is_allowed = lseek(file, target.length, SEEK_SET) >= 0;
  close_keeping_errno(file);
  return is_allowed || errno == EINVAL ? ok(is_allowed) : stet_fail("%s", strerror(errno));
}

static Inode inode_of(struct stat status) { return (Inode){.device = status.st_dev, .number = status.st_ino}; }

// Follows links from `name` in `*folder`, which it moves along. The last name of each target is
// looked up by hand, since it has to be told from the file's other names.
static bool find_end(int *folder, char *name, LinkEndOrNone *end) {
  for (int links = 0; links <= max_links; links++) {
    struct stat status, parent;
    if (*folder < 0 || fstatat(*folder, name, &status, AT_SYMLINK_NOFOLLOW) < 0) return false;
    if (!S_ISLNK(status.st_mode)) {
      if (fstat(*folder, &parent) < 0) return false;

      end->is_some = S_ISREG(status.st_mode);
      end->value = (LinkEnd){inode_of(status), inode_of(parent), stet_bytes(name, strlen(name))};
      return true;
    }

    char *target = stet_allocate(PATH_MAX + 1);
    if (readlinkat(*folder, name, target, PATH_MAX) < 0) return false;

    char *slash = strrchr(target, '/');
    name = slash ? slash + 1 : target;
    if (slash) {
      *slash = 0;
      *folder = move_to(*folder, slash == target ? "/" : target, O_PATH | O_DIRECTORY);
    }
  }
  errno = ELOOP;
  return false;
}

static bool is_dead_end(int error) {
  return error == ENOENT || error == ENOTDIR || error == ELOOP || error == ENAMETOOLONG || error == EACCES;
}

static StetOutcome kernel_follow(Bytes top, Bytes path, StetOutcome ok(LinkEndOrNone result)) {
  char *name = c_string(path);
  int folder = open_parent(top, &name);
  LinkEndOrNone end = {0};
  bool is_known = find_end(&folder, name, &end) || is_dead_end(errno);
  if (folder >= 0) close_keeping_errno(folder);
  return is_known ? ok(end) : stet_fail("%s", strerror(errno));
}
