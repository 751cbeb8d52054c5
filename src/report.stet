// Words what the user is told.
import printf
import unicode
import unix { Metadata }
import ./plan { Plan, Step }
import ./policy { Policy }
import ./space { Free, Geometry, Need }
import ./standing { Standing }

pub data Sizes { apparent: i128, occupied: i128 }

pub fn sizes_of(file: Metadata) -> Sizes {
  Sizes { apparent: file.size, occupied: space.occupied(file) }
}

// A file or a link that's copied or passed over. The table has no row for a link.
pub data Item { path: Text, standing: Standing, row: Row? }

// Only a file that's copied has a policy.
pub data Row { policy: Policy?, original: Sizes, copied: Sizes }

pub fn link_item(step: Step) -> Item {
  Item { path: step.path, standing: step.standing(), row: none }
}

pub fn file_item(step: Step, copied: Sizes) -> Item {
  row = Row {
    policy: if step.work is :file(work, _) { work.policy } else { none },
    original: sizes_of(step.original),
    copied,
  }

  Item { path: step.path, standing: step.standing(), row }
}

// What the plan would copy or pass over, with the sizes that the copies would have.
pub fn planned_items(plan: Plan) -> List<Item> {
  plan.steps.filter_map(step => match step.work {
    :folder(_) | :current(:folder(_)) => none
    :link(_) | :current(:link(_)) => link_item(step)
    :file(work, _) => file_item(step, Sizes {
      apparent: work.layout.length,
      occupied: space.content_bytes(work.layout, plan.disk),
    })
    :current(:file(_)) => file_item(step, sizes_of(try step.existing))
  })
}

pub type Units = exact | rounded

// A total may be more than an Int holds, and is then given exactly.
fn Units.show(self, bytes: i128) -> Text {
  if self is :rounded and Int.of(bytes) is some(small) {
    printf.format_size(small, :binary)
  } else {
    "{bytes}"
  }
}

// Whether the forecast is a plain "it fits".
pub fn plainly_fits(need: Need, most: Need, free: Free) -> Bool {
  free.bytes is not none and space.judge(need, free) is :fits and space.judge(most, free) is :fits
}

// `most` is the need if no replaced file gives its room back.
pub fn forecast(disk: Geometry, need: Need, most: Need, free: Free, units: Units) -> Text {
  holes = if disk.keeps_holes {
    "keeps holes"
  } else {
    "can't keep holes, so files take their full lengths"
  }

  free_bytes = if free.bytes is some(bytes) { units.show(bytes) } else { "unknown" }
  verdict = match space.judge(need, free) {
    :fits if space.judge(most, free) is not :fits =>
      "it fits only if the files that it replaces give their room back"
    :fits => if plainly_fits(need, most, free) { "it fits" } else { "it may fit" }
    :too_few_bytes(bytes) => "it won't fit, by {units.show(need.bytes - bytes)}"
    :too_few_inodes(inodes) => "it won't fit, as it needs {need.inodes} inodes, with {inodes} free"
  }

  """
    Destination: block size {units.show(disk.block_size)}, {holes}
    Room: {units.show(need.bytes)} needed, {free_bytes} free: {verdict}
    """
}

fn total(sizes: [Sizes]) -> Sizes {
  Sizes { apparent: sizes.sum(each => each.apparent), occupied: sizes.sum(each => each.occupied) }
}

fn Row.cells(self, label: Str, units: Units) -> List<Text> {
  sizes = [@original.apparent, @original.occupied, @copied.apparent, @copied.occupied]
  sizes.map(bytes => units.show(bytes))
    + [@policy?.word() else "", printf.replace_control_chars(label)]
}

// The line that sums up these rows. `label` words the number of files.
fn sum_cells(rows: [Row], units: Units, label: fn(Str) -> Text) -> List<Text> {
  sum = Row {
    policy: none,
    original: total(rows.map(row => row.original)),
    copied: total(rows.map(row => row.copied)),
  }

  sum.cells(label(rows.size.with_noun("file", "files")), units)
}

fn excluded_after(separator: Str, excluded: Size) -> Text {
  if excluded == 0 { "" } else { "{separator}{excluded} excluded" }
}

// Whether the items are those that a plan expects, or those that a copy has finished.
pub table Stage | last_size: Str | copied: Str {
  planned       | "ESTIMATE"     | "to copy"
  finished      | "OCCUPIED"     | "copied"
}

pub fn table_of(
  items: [Item],
  stage: Stage,
  is_refresh: Bool,
  excluded: Size,
  units: Units,
) -> Text {
  var lines: List<List<Text>> = [
    ["SOURCE", "SOURCE", "COPY", "COPY"],
    ["APPARENT", "OCCUPIED", "APPARENT", stage.last_size, "POLICY", "FILE"],
  ]

  var copied = List<Row>(), current = List<Row>()
  for item in items {
    row = item.row else continue
    if item.standing is :current {
      current.push(row)
    } else {
      copied.push(row)
      lines.push(row.cells(item.path, units))
    }
  }

  lines.push(sum_cells(copied, units, files => "(total of {files})"))
  if is_refresh {
    lines.push(sum_cells(current, units, files => "({files} already current)"))
  }

  unicode.format_table(lines, [:right, :right, :right, :right]).trim_end()
    + excluded_after("\n", excluded)
}

pub fn brief(items: [Item], stage: Stage, excluded: Size) -> Text {
  lines = items
    .filter(item => item.standing is not :current)
    .map(item => "{item.standing.name} {printf.replace_control_chars(item.path)}\n")
  "{lines.join("")}{lines.size} {stage.copied}, {items.size - lines.size} current"
    + excluded_after(", ", excluded)
}
