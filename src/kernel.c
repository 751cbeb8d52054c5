// The C side of kernel.stet. It opens files only to read, and never reads their bytes.
#include <errno.h>
#include <fcntl.h>
#include <linux/fiemap.h>
#include <linux/fs.h>
#include <string.h>
#include <sys/ioctl.h>
#include <sys/resource.h>
#include <sys/stat.h>
#include <unistd.h>
#include "stet.h"

enum { extents_per_call = 256 };

static char *c_string(Bytes bytes) {
  char *string = stet_allocate(bytes.size + 1);
  if (bytes.size > 0) memcpy(string, bytes.data, bytes.size);
  return string;
}

static void close_keeping_errno(int file) {
  int saved = errno;
  close(file);
  errno = saved;
}

// Goes down one name at a time, so that no link is followed and the path may have any length.
// O_NONBLOCK keeps a pipe that has taken the file's place from hanging the call.
static int open_by_name(Target target) {
  int file = open(c_string(target.top), O_RDONLY | O_DIRECTORY | O_CLOEXEC);
  char *rest = c_string(target.path);
  while (file >= 0 && rest) {
    int folder = file;
    file = openat(folder, strsep(&rest, "/"), O_RDONLY | O_NOFOLLOW | O_NONBLOCK | O_CLOEXEC);
    close_keeping_errno(folder);
  }
  return file;
}

// Fails with ESTALE if another file has taken the target's place.
static int open_target(Target target) {
  int file = open_by_name(target);
  if (file < 0) return -1;

  struct stat status;
  if (fstat(file, &status) == 0) {
    if (status.st_dev == (uint64_t)target.device && status.st_ino == (uint64_t)target.inode) return file;
    errno = ESTALE;
  }
  close_keeping_errno(file);
  return -1;
}

// Adds the part of an extent that lies within the file's length.
static void add_extent(ExtentList *list, uint64_t start, uint64_t end, uint64_t length) {
  if (end > length) end = length;
  if (start < end) stet_push(list, (Extent){.start = start, .end = end});
}

// A file system that knows nothing of holes reports the whole file as data.
static bool find_data(int file, int64_t length, ExtentList *data) {
  for (off_t at = 0; at < length;) {
    off_t start = lseek(file, at, SEEK_DATA);
    if (start < 0 && errno == ENXIO) return true;  // Only a hole is left.
    if (start < 0 && errno != EINVAL) return false;

    off_t end = start < 0 ? length : lseek(file, start, SEEK_HOLE);
    if (end < 0) return false;

    // If the answers make no sense, reading all the rest is slow, but loses nothing.
    if (start < at || end <= start) {
      start = at;
      end = length;
    }
    add_extent(data, start, end, length);
    at = end;
  }
  return true;
}

// SEEK_HOLE counts preallocated space as a hole, so it takes FIEMAP to tell them apart. FIEMAP isn't
// trusted to find data, since it can miss writes that are still in memory.
static bool find_preallocated(int file, int64_t length, FileMap *map) {
  struct fiemap *batch = stet_allocate(sizeof *batch + extents_per_call * sizeof(struct fiemap_extent));
  for (uint64_t at = 0; at < (uint64_t)length;) {
    *batch = (struct fiemap){.fm_start = at, .fm_length = length - at, .fm_extent_count = extents_per_call};
    if (ioctl(file, FS_IOC_FIEMAP, batch) < 0) return errno == EOPNOTSUPP || errno == ENOTTY;

    uint64_t batch_start = at;
    for (uint32_t i = 0; i < batch->fm_mapped_extents; i++) {
      struct fiemap_extent *extent = &batch->fm_extents[i];
      at = extent->fe_logical + extent->fe_length;
      if (extent->fe_flags & FIEMAP_EXTENT_UNWRITTEN) add_extent(&map->preallocated, extent->fe_logical, at, length);
    }
    if (at <= batch_start) break;
  }
  map->knows_preallocated = true;
  return true;
}

static StetOutcome kernel_map(Target target, StetOutcome ok(FileMap result)) {
  int file = open_target(target);
  if (file < 0) return stet_fail("%s", strerror(errno));

  FileMap map = {0};
  bool is_mapped = find_data(file, target.length, &map.data) && find_preallocated(file, target.length, &map);
  close_keeping_errno(file);
  return is_mapped ? ok(map) : stet_fail("%s", strerror(errno));
}

// A seek is refused past the file system's largest file. Growing a file would show that too, but a
// disk without holes would write the whole length. A seek ignores the process's own limit.
static StetOutcome kernel_allows_length(Target target, StetOutcome ok(bool result)) {
  struct rlimit limit;
  if (getrlimit(RLIMIT_FSIZE, &limit) < 0) return stet_fail("%s", strerror(errno));
  if ((rlim_t)target.length > limit.rlim_cur) return ok(false);

  int file = open_target(target);
  if (file < 0) return stet_fail("%s", strerror(errno));

  bool is_allowed = lseek(file, target.length, SEEK_SET) >= 0;
  close_keeping_errno(file);
  return is_allowed || errno == EINVAL ? ok(is_allowed) : stet_fail("%s", strerror(errno));
}
