// The report for people to read. Trees and gaps are numbered from 1, across the whole map.
import printf
import unicode
import ./forest { Forest }
import ./grid { Level, meters_text }
import ./lines { Position }
import ./survey { Survey }

// With no surveys, it lists everything on the map.
pub fn report(forest: Forest, surveys: [Survey], tall_height: Level) -> Text {
  frame = forest.surface.frame
  tall_count = forest.trees.count(tree => tree.is_tall(tall_height))
  var out = "Map of {frame.columns} by {frame.rows} cells of {frame.cell_size} m: "
  out.add("{counts(forest.trees.size, tall_count, forest.gaps.size)}\n")
  if surveys.is_empty() {
    out.add(
      aligned(
        tree_headings,
        List.filled_by(forest.trees.size, n => tree_cells(forest, n, tall_height)),
      )
    )
    out.add(aligned(gap_headings, List.filled_by(forest.gaps.size, n => gap_cells(forest, n))))
  }

  for survey in surveys { out.add(line_section(forest, survey, tall_height)) }

  out
}

fn line_section(forest: Forest, survey: Survey, tall_height: Level) -> Text {
  tall_count = survey.trees.count(near => forest.trees[near.tree].is_tall(tall_height))
  var out = "\nLine {printf.replace_control_chars(survey.line.name)}, {survey.line.length.to_fixed(1)} m long: "
  out.add("{counts(survey.trees.size, tall_count, survey.gaps.size)}\n")
  for warning in survey.warnings(forest.surface.frame) { out.add("Warning: {warning}\n") }

  tree_rows = survey.trees.map(near => {
    with_place(
      near.position.along.to_fixed(1),
      near.position,
      tree_cells(forest, near.tree, tall_height),
    )
  })

  gap_rows = survey.gaps.map(near => {
    with_place(
      "{near.from.to_fixed(1)}-{near.to.to_fixed(1)}",
      near.nearest,
      gap_cells(forest, near.gap),
    )
  })

  out
    + aligned(place_headings + tree_headings, tree_rows)
    + aligned(place_headings + gap_headings, gap_rows)
}

fn counts(trees: Int, tall: Int, gaps: Int) -> Text {
  "{trees.with_noun("tree", "trees")} ({tall.with_commas()} tall), {gaps.with_noun("gap", "gaps")}"
}

const place_headings: List<Text> = ["along m", "offset m"]
const tree_headings: List<Text> = ["tree", "x", "y", "height m", "crown m²", "notes"]
const gap_headings: List<Text> = ["gap", "x", "y", "area m²", "notes"]

fn with_place(take along: Text, position: Position, cells: [Text]) -> List<Text> {
  offset = position.offset.to_fixed(1)
  side = match position.side {
    :left => "L"
    :right => "R"
  }

  var row: List<Text> = [along, "{offset} {if offset == "0.0" { " " } else { side }}"]
  row.extend(cells)
  row
}

fn tree_cells(forest: Forest, index: Int, tall_height: Level) -> List<Text> {
  (frame, tree) = (forest.surface.frame, forest.trees[index])
  top = frame.center(tree.top)
  var notes = List<Text>()
  if tree.is_tall(tall_height) { notes.push("tall") }
  if tree.is_at_edge { notes.push("edge") }
  area = frame.area(tree.cell_count).to_fixed(2)
  [
    "{index + 1}",
    top.x.to_fixed(2),
    top.y.to_fixed(2),
    meters_text(tree.height),
    area,
    notes.join(", "),
  ]
}

fn gap_cells(forest: Forest, index: Int) -> List<Text> {
  (frame, gap) = (forest.surface.frame, forest.gaps[index])
  marker = frame.center(gap.marker())
  area = frame.area(gap.cell_count).to_fixed(2)
  [
    "{index + 1}",
    marker.x.to_fixed(2),
    marker.y.to_fixed(2),
    area,
    if gap.is_at_edge { "edge" } else { "" },
  ]
}

// Every column holds numbers, apart from the last.
fn aligned(headings: [Text], take rows: List<List<Text>>) -> Text {
  if rows.is_empty() { return "" }

  rows.insert(0, headings.list())
  "\n" + unicode.format_table(rows, List.filled(headings.size - 1, unicode.Align.right))
}
