// The report for people to read. Trees and gaps are numbered from 1, across the whole map.
import parallel
import printf
import ./census { Census, NearNest }
import ./columns { Table }
import ./digits { add_fixed, add_meters }
import ./forest { Forest }
import ./grid { Level, Point }
import ./lines { Position }
import ./survey { Survey }

// With no surveys, it lists everything on the map.
pub fn write_report(
  forest: Forest,
  surveys: [Survey],
  census: Census?,
  tall_height: Level,
  add: fn([u8]),
) {
  frame = forest.frame
  add("Map of {frame.columns} by {frame.rows} cells of {frame.cell_size} m: ")
  add(counts(forest.tree_count, forest.tall_count, forest.gaps.size))
  if forest.speck_count is some(count) { add(", {count.with_noun("speck", "specks")} filled") }
  add("\n")
  if surveys.is_empty() { add(whole_map(forest, tall_height)) }

  for first in 0..surveys.size by 32 {
    sections = parallel.filled_by(min(surveys.size - first, 32), index => {
      line = first + index
      var out = line_section(forest, surveys[line], tall_height)
      if census is some(all) {
        add_line_nests(edit out, all, all.by_line[line], surveys[line].length, tall_height)
      }

      out
    })

    for section in sections { add(section) }
  }

  if census is some(all) and (surveys.is_empty() or not all.rest.is_empty()) {
    add(
      other_nests(all, if surveys.is_empty() { "Nests" } else { "Nests near no line" }, tall_height)
    )
  }
}

fn whole_map(forest: Forest, tall_height: Level) -> Text {
  var trees = Table(tree_headings), gaps = Table(gap_headings), out = ""
  for index in 0..forest.trees.size { add_tree(edit trees, forest, index, tall_height) }
  for index in 0..forest.gaps.size { add_gap(edit gaps, forest, index) }
  trees.add_to(edit out)
  gaps.add_to(edit out)
  out
}

fn line_section(forest: Forest, survey: Survey, tall_height: Level) -> Text {
  tall_count = survey.trees.count(near => forest.trees[near.tree].is_tall(tall_height))
  name = printf.replace_control_chars(survey.name)
  var out = "\nLine {name}, {survey.length.to_fixed(1)} m long: "
  out.add("{counts(survey.trees.size, tall_count, survey.gaps.size)}\n")
  for warning in survey.warnings(forest.frame) { out.add("Warning: {warning}\n") }

  var trees = Table(place_headings + tree_headings), gaps = Table(place_headings + gap_headings)
  for near in survey.trees {
    trees.add((edit cell) => add_fixed(edit cell, near.position.along, 1))
    trees.add((edit cell) => add_offset(edit cell, near.position))
    add_tree(edit trees, forest, near.tree, tall_height)
  }

  for near in survey.gaps {
    gaps.add((edit cell) => cell.add("{near.from.to_fixed(1)}-{near.to.to_fixed(1)}"))
    gaps.add((edit cell) => add_offset(edit cell, near.nearest))
    add_gap(edit gaps, forest, near.gap)
  }

  trees.add_to(edit out)
  gaps.add_to(edit out)
  out
}

fn add_line_nests(
  edit out: Text,
  census: Census,
  nests: [NearNest],
  length: F64,
  tall_height: Level,
) {
  per_km = 1000.0 * F64(nests.size) / length
  out.add("\nNests: {nests.size.with_commas()} ({per_km.to_fixed(1)} per km). ")
  out.add(nest_tree_counts(census, nests.map(near => near.nest), tall_height))

  var rows = Table(place_headings + nest_headings)
  for near in nests {
    rows.add((edit cell) => add_fixed(edit cell, near.position.along, 1))
    rows.add((edit cell) => add_offset(edit cell, near.position))
    add_nest(edit rows, census, near.nest)
  }

  rows.add_to(edit out)
}

fn other_nests(census: Census, title: Str, tall_height: Level) -> Text {
  var out = "\n{title}: {census.rest.size.with_commas()}. ", rows = Table(nest_headings)
  out.add(nest_tree_counts(census, census.rest, tall_height))
  for nest in census.rest { add_nest(edit rows, census, nest) }
  rows.add_to(edit out)
  out
}

fn nest_tree_counts(census: Census, nests: [Int], tall_height: Level) -> Text {
  trees = census.trees_of(nests)
  tall_count = trees.count(tree => tree.is_tall(tall_height))
  "Nest trees: {trees.size.with_commas()} ({tall_count.with_commas()} tall)\n"
}

fn counts(trees: Int, tall: Int, gaps: Int) -> Text {
  "{trees.with_noun("tree", "trees")} ({tall.with_commas()} tall), {gaps.with_noun("gap", "gaps")}"
}

const place_headings: List<Text> = ["along m", "offset m"]
const tree_headings: List<Text> = ["tree", "x", "y", "height m", "crown m²", "notes"]
const gap_headings: List<Text> = ["gap", "x", "y", "area m²", "notes"]
const nest_headings: List<Text> = ["x", "y", "place", "tree", "height m", "crown m²", "nest"]

fn add_offset(edit out: Text, position: Position) {
  start = out.size
  add_fixed(edit out, position.offset, 1)
  out.add(if out[start..] == "0.0" { "  " } else if position.side is :left { " L" } else { " R" })
}

fn add_tree(edit rows: Table, forest: Forest, index: Int, tall_height: Level) {
  (frame, tree) = (forest.frame, forest.trees[index])
  add_number_and_point(edit rows, tree.number, frame.center(tree.top))
  rows.add((edit cell) => add_meters(edit cell, tree.height))
  rows.add((edit cell) => add_fixed(edit cell, frame.area(tree.cell_count), 2))
  rows.add((edit cell) => cell.add(notes(tree.is_tall(tall_height), tree.is_at_edge)))
}

fn add_gap(edit rows: Table, forest: Forest, index: Int) {
  (frame, gap) = (forest.frame, forest.gaps[index])
  add_number_and_point(edit rows, index + 1, frame.center(gap.marker()))
  rows.add((edit cell) => add_fixed(edit cell, frame.area(gap.cell_count), 2))
  rows.add((edit cell) => cell.add(notes(false, gap.is_at_edge)))
}

fn add_nest(edit rows: Table, census: Census, index: Int) {
  (nest, place) = (census.nests[index], census.places[index])
  add_point(edit rows, nest.point)
  rows.add((edit cell) => cell.add(place.label()))
  if place.tree() is some(tree) {
    rows.add((edit cell) => cell.add_int(tree.number))
    rows.add((edit cell) => add_meters(edit cell, tree.height))
    rows.add((edit cell) => add_fixed(edit cell, census.frame.area(tree.cell_count), 2))
  } else {
    for _ in 0..3 { rows.add((edit cell) => cell.add("")) }
  }

  rows.add((edit cell) => cell.add(printf.replace_control_chars(nest.name)))
}

fn add_number_and_point(edit rows: Table, number: Int, point: Point) {
  rows.add((edit cell) => cell.add_int(number))
  add_point(edit rows, point)
}

fn add_point(edit rows: Table, point: Point) {
  rows.add((edit cell) => add_fixed(edit cell, point.x, 2))
  rows.add((edit cell) => add_fixed(edit cell, point.y, 2))
}

table notes(is_tall: Bool, is_at_edge: Bool) -> Str {
  true  | true  => "tall, edge"
  true  | false => "tall"
  false | true  => "edge"
  false | false => ""
}
