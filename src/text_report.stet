// The report for people to read. Trees and gaps are numbered from 1, across the whole map.
import parallel
import printf
import ./columns { Table }
import ./digits { add_fixed, add_meters }
import ./forest { Forest }
import ./grid { Level, Point }
import ./lines { Position }
import ./survey { Survey }

// With no surveys, it lists everything on the map.
pub fn write_report(forest: Forest, surveys: [Survey], tall_height: Level, add: fn([u8])) {
  frame = forest.frame
  add("Map of {frame.columns} by {frame.rows} cells of {frame.cell_size} m: ")
  add("{counts(forest.tree_count, forest.tall_count, forest.gaps.size)}\n")
  if surveys.is_empty() { add(whole_map(forest, tall_height)) }

  for batch in surveys.chunks(32) {
    for section in parallel.map(batch, survey => line_section(forest, survey, tall_height)) {
      add(section)
    }
  }
}

fn whole_map(forest: Forest, tall_height: Level) -> Text {
  var trees = Table(tree_headings), gaps = Table(gap_headings), out = ""
  for index in 0..forest.trees.size { add_tree(edit trees, forest, index, tall_height) }
  for index in 0..forest.gaps.size { add_gap(edit gaps, forest, index) }
  trees.add_to(edit out)
  gaps.add_to(edit out)
  out
}

fn line_section(forest: Forest, survey: Survey, tall_height: Level) -> Text {
  tall_count = survey.trees.count(near => forest.trees[near.tree].is_tall(tall_height))
  name = printf.replace_control_chars(survey.name)
  var out = "\nLine {name}, {survey.length.to_fixed(1)} m long: "
  out.add("{counts(survey.trees.size, tall_count, survey.gaps.size)}\n")
  for warning in survey.warnings(forest.frame) { out.add("Warning: {warning}\n") }

  var trees = Table(place_headings + tree_headings), gaps = Table(place_headings + gap_headings)
  for near in survey.trees {
    trees.add((edit cell) => add_fixed(edit cell, near.position.along, 1))
    trees.add((edit cell) => add_offset(edit cell, near.position))
    add_tree(edit trees, forest, near.tree, tall_height)
  }

  for near in survey.gaps {
    gaps.add((edit cell) => cell.add("{near.from.to_fixed(1)}-{near.to.to_fixed(1)}"))
    gaps.add((edit cell) => add_offset(edit cell, near.nearest))
    add_gap(edit gaps, forest, near.gap)
  }

  trees.add_to(edit out)
  gaps.add_to(edit out)
  out
}

fn counts(trees: Int, tall: Int, gaps: Int) -> Text {
  "{trees.with_noun("tree", "trees")} ({tall.with_commas()} tall), {gaps.with_noun("gap", "gaps")}"
}

const place_headings: List<Text> = ["along m", "offset m"]
const tree_headings: List<Text> = ["tree", "x", "y", "height m", "crown m²", "notes"]
const gap_headings: List<Text> = ["gap", "x", "y", "area m²", "notes"]

fn add_offset(edit out: Text, position: Position) {
  start = out.size
  add_fixed(edit out, position.offset, 1)
  out.add(if out[start..] == "0.0" { "  " } else if position.side is :left { " L" } else { " R" })
}

fn add_tree(edit rows: Table, forest: Forest, index: Int, tall_height: Level) {
  (frame, tree) = (forest.frame, forest.trees[index])
  add_number_and_point(edit rows, tree.number, frame.center(tree.top))
  rows.add((edit cell) => add_meters(edit cell, tree.height))
  rows.add((edit cell) => add_fixed(edit cell, frame.area(tree.cell_count), 2))
  rows.add((edit cell) => cell.add(notes(tree.is_tall(tall_height), tree.is_at_edge)))
}

fn add_gap(edit rows: Table, forest: Forest, index: Int) {
  (frame, gap) = (forest.frame, forest.gaps[index])
  add_number_and_point(edit rows, index + 1, frame.center(gap.marker()))
  rows.add((edit cell) => add_fixed(edit cell, frame.area(gap.cell_count), 2))
  rows.add((edit cell) => cell.add(notes(false, gap.is_at_edge)))
}

fn add_number_and_point(edit rows: Table, number: Int, point: Point) {
  rows.add((edit cell) => cell.add_int(number))
  rows.add((edit cell) => add_fixed(edit cell, point.x, 2))
  rows.add((edit cell) => add_fixed(edit cell, point.y, 2))
}

table notes(is_tall: Bool, is_at_edge: Bool) -> Str {
  true  | true  => "tall, edge"
  true  | false => "tall"
  false | true  => "edge"
  false | false => ""
}
