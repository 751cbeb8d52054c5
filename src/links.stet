// Keeps a run from replacing a file that a link in the source leads to. That file is what the link
// reads as, and there may be no other copy of it.
import system
import unix { Metadata }
import ./destination { Destination }
import ./kernel { Inode, LinkEnd }
import ./paths { split_path }
import ./problem
import ./source { Source }

// A file of the destination's that the run would replace.
pub data Replaced { path: Text, file: Metadata }

// The names in each folder of the destination that has had to be listed.
type Listings = Map<Text, Set<Text>>

// Given that it's the same file, whether it's the name at `path`, and not another of its names.
fn is_named(end: LinkEnd, to: Destination, path: Str, edit listings: Listings) -> Bool {
  (folder, name) = split_path(path)
  if end.folder != kernel.inode_of(to.metadata(folder)) { return false }

  // On a disk that ignores case, a link may spell the name in a way that the folder doesn't list.
  spelling = system.decode_file_name(end.name)
  spelling == name or not listings.get_or_insert_by(folder, () => to.names(folder)).has(spelling)
}

// Returns a message for each of the source's `links` that leads to one of these files, or that
// can't be followed.
pub fn problems(from: Source, to: Destination, links: [Text], replaced: [Replaced]) -> List<Text> {
  if links.is_empty() or replaced.is_empty() { return [] }

  names_of = replaced.group_by(each => kernel.inode_of(each.file))
  var listings: Listings = Map()
  links.filter_map(link => problem.attempt(() => {
    end = kernel.follow(from.top(), link) else return
    names = names_of.get(end.file) else return
    lost = names.first_where(each => is_named(end, to, each.path, edit listings)) else return
    fail problem.at(
      from.folder,
      link,
      "it leads to {to.folder.name_of(lost.path)}, which this run would replace",
    )
  }))
}
