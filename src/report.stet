// Words what the user is told.
import printf
import unicode
import unix { Metadata }
import ./plan { Plan, Step }
import ./source
import ./space { Free, Geometry, Need }
import ./standing { Standing }

pub data Sizes { apparent: i128, occupied: i128 }

pub fn sizes_of(file: Metadata) -> Sizes {
  Sizes { apparent: file.size, occupied: source.occupied(file) }
}

pub data Row { path: Text, policy: Text, original: Sizes, copied: Sizes }

pub fn current_row(step: Step, existing: Metadata) -> Row {
  Row { path: step.path, policy: "", original: sizes_of(step.original), copied: sizes_of(existing) }
}

pub type Units = exact | rounded

// A total may be more than an Int holds, and is then given exactly.
fn Units.show(self, bytes: i128) -> Text {
  if self is :rounded and Int.of(bytes) is some(small) {
    printf.format_size(small, :binary)
  } else {
    "{bytes}"
  }
}

// Whether the forecast is a plain "it fits".
pub fn plainly_fits(need: Need, most: Need, free: Free) -> Bool {
  free.bytes is not none and space.judge(need, free) is :fits and space.judge(most, free) is :fits
}

// `most` is the need if no replaced file gives its room back.
pub fn forecast(disk: Geometry, need: Need, most: Need, free: Free, units: Units) -> Text {
  holes = if disk.keeps_holes {
    "keeps holes"
  } else {
    "can't keep holes, so files take their full lengths"
  }

  free_bytes = if free.bytes is some(bytes) { units.show(bytes) } else { "unknown" }
  verdict = match space.judge(need, free) {
    :fits if space.judge(most, free) is not :fits =>
      "it fits only if the files that it replaces give their room back"
    :fits => if plainly_fits(need, most, free) { "it fits" } else { "it may fit" }
    :too_few_bytes(bytes) => "it won't fit, by {units.show(need.bytes - bytes)}"
    :too_few_inodes(inodes) => "it won't fit, as it needs {need.inodes} inodes, with {inodes} free"
  }

  """
    Destination: block size {units.show(disk.block_size)}, {holes}
    Room: {units.show(need.bytes)} needed, {free_bytes} free: {verdict}
    """
}

fn total(sizes: [Sizes]) -> Sizes {
  Sizes { apparent: sizes.sum(each => each.apparent), occupied: sizes.sum(each => each.occupied) }
}

fn Row.cells(self, units: Units) -> List<Text> {
  sizes = [@original.apparent, @original.occupied, @copied.apparent, @copied.occupied]
  sizes.map(bytes => units.show(bytes)) + [@policy, printf.replace_control_chars(@path)]
}

// `label` words the number of files.
fn sum_of(rows: [Row], label: fn(Str) -> Text) -> Row {
  Row {
    path: label(rows.size.with_noun("file", "files")),
    policy: "",
    original: total(rows.map(row => row.original)),
    copied: total(rows.map(row => row.copied)),
  }
}

fn excluded_after(separator: Str, excluded: Size) -> Text {
  if excluded == 0 { "" } else { "{separator}{excluded} excluded" }
}

// `current` is none unless it's a refresh.
fn table_of(rows: [Row], current: [Row]?, excluded: Size, last_size: Str, units: Units) -> Text {
  var totals: List<Row> = [sum_of(rows, files => "(total of {files})")]
  if current is some(passed) {
    totals.push(sum_of(passed, files => "({files} already current)"))
  }

  headings: List<List<Text>> = [
    ["SOURCE", "SOURCE", "COPY", "COPY"],
    ["APPARENT", "OCCUPIED", "APPARENT", last_size, "POLICY", "FILE"],
  ]
  lines = headings + rows.map(row => row.cells(units)) + totals.map(row => row.cells(units))
  unicode.format_table(lines, [:right, :right, :right, :right]).trim_end()
    + excluded_after("\n", excluded)
}

// The sizes that the copies would have.
pub fn estimates(plan: Plan, units: Units) -> Text {
  rows = plan.steps.filter_map(step => {
    :file(work, _) = step.work else return none
    copied = Sizes {
      apparent: work.layout.length,
      occupied: space.content_bytes(work.layout, plan.disk),
    }

    Row { path: step.path, policy: work.policy.word(), original: sizes_of(step.original), copied }
  })

  current = plan.steps.filter_map(step => {
    if step.work is :current(:file(_)) { current_row(step, try step.existing) } else { none }
  })

  table_of(
    rows,
    if plan.request.refresh is none { none } else { current },
    plan.excluded,
    "ESTIMATE",
    units,
  )
}

// The sizes that the copies were found to have.
pub fn results(rows: [Row], current: [Row]?, excluded: Size, units: Units) -> Text {
  table_of(rows, current, excluded, "OCCUPIED", units)
}

// A file or a link, for the brief report.
pub data Item { path: Text, standing: Standing }

pub fn item_of(step: Step) -> Item? {
  if step.original.kind is :folder {
    none
  } else {
    Item { path: step.path, standing: step.standing() }
  }
}

// `copied` is the word for those that aren't current.
pub fn brief(items: [Item], copied: Str, excluded: Size) -> Text {
  lines = items
    .filter(item => item.standing is not :current)
    .map(item => "{item.standing.name} {printf.replace_control_chars(item.path)}\n")
  "{lines.join("")}{lines.size} {copied}, {items.size - lines.size} current"
    + excluded_after(", ", excluded)
}
