// All that a run will do, as a step for each file, link and folder. src/planner.stet makes a plan,
// and src/copier.stet carries it out.
import unix { Metadata }
import ./exclusions { Exclusions }
import ./file_work { FileWork }
import ./folders { Identity }
import ./policy { Policy }
import ./space { Geometry, Growth }
import ./standing { Basis, Standing, Terms }

// `found` is the folder that the destination has. `mends_holes` says that holes alone keep a file's
// earlier copy from being current.
pub type Work =
  | folder(found: Identity?)
  | file(FileWork, mends_holes: Bool)
  | link(target: List<u8>)
  | current(Current)

// What a refresh has found in the destination, and has to find again when the step's turn comes.
pub type Current = folder(found: Identity) | file(Terms) | link(target: List<u8>)

// A copy is of the same kind as its original, and a file has the same length.
pub spec fn Work.suits(self, original: Metadata) -> Bool {
  match self {
    :folder(_) | :current(:folder(_)) => original.kind is :folder
    :link(_) | :current(:link(_)) => original.kind is :link
    :file(work, _) => original.kind is :file and work.layout.length == original.size
    :current(:file(_)) => original.kind is :file
  }
}

// `path` is the same below the source and below the destination, where `existing` has it now.
pub type Step {
  pub readonly path: Text,
  pub readonly original: Metadata,
  pub readonly existing: Metadata?,
  pub readonly work: Work,
  pub readonly acl_size: Size,  // of the ACL that has to be written
}
  claim @work.suits(@original)

pub fn Step.new(
  path: Str,
  original: Metadata,
  existing: Metadata?,
  take work: Work,
  acl_size: Size,
) -> Step {
  proved require work.suits(original)

  Step { path, original, existing, work, acl_size }
}

pub fn Step.standing(self) -> Standing {
  match @work {
    :current(_) => :current
    :file(_, true) => :holes
    else => if @existing is none { :new } else { :changed }
  }
}

// What the user asked for. `policy` applies where no folder names one. With `refresh`, what's
// current is passed over.
pub data Request {
  policy: Policy = :keep,
  may_replace: Bool = false,
  refresh: Basis? = none,
  exclusions: Exclusions = Exclusions([]),
}

pub data Plan {
  disk: Geometry,
  request: Request,
  steps: List<Step> = [],     // A folder comes before what it holds.
  skipped: List<Text> = [],   // the paths of pipes, sockets and devices
  busy: List<Text> = [],      // the paths of files that were changing, or open for writing
  excluded: Size = 0,         // how many names a pattern matched, outside the folders that one did
  problems: List<Text> = [],  // Any of these stops the copy from starting.
  growth: Growth = 0,         // the room for the destination's own folders: more names, or an ACL
}
