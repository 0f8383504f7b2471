// The report for a spreadsheet or a GIS, with a row for each tree and gap near each line. The last
// column holds a treetop's point or a gap's outline, as well-known text in the map's coordinates.
import csv
import ./forest { Forest }
import ./grid { Frame, Level, Point, meters_text }
import ./lines { Position }
import ./outline { Ring, outline }
import ./survey { Survey }

const place_headings: List<Text> = ["line", "along_m", "along_end_m", "offset_m", "side"]

const feature_headings: List<Text> = [
  "kind", "id", "x", "y", "height_m", "area_m2", "is_tall", "is_at_edge", "wkt",
]

// With no surveys, it lists everything on the map, and leaves the columns about a line empty.
// Each row goes to `add` as it's made, since one outline can take many megabytes.
pub fn write_report<E>(
  forest: Forest,
  surveys: [Survey],
  tall_height: Level,
  add: fn([u8]) fails E,
) {
  add(row_text(place_headings, feature_headings))
  if surveys.is_empty() {
    no_place: List<Text> = List.filled(place_headings.size, "")
    for index in 0..forest.trees.size {
      add(row_text(no_place, tree_cells(forest, index, tall_height)))
    }

    for index in 0..forest.gaps.size { add(row_text(no_place, gap_cells(forest, index))) }
  }

  // A river or a clearing may be near every line, and is slow to outline.
  var outlined = Map<Int, List<Text>>()
  for survey in surveys {
    for near in survey.trees {
      place = place_cells(survey.line.name, near.position.along, none, near.position)
      add(row_text(place, tree_cells(forest, near.tree, tall_height)))
    }

    for near in survey.gaps {
      place = place_cells(survey.line.name, near.from, near.to, near.nearest)
      add(row_text(place, outlined.get_or_insert_by(near.gap, () => gap_cells(forest, near.gap))))
    }
  }
}

fn row_text(place: [Text], feature: [Text]) -> Text {
  var out = csv.Writer.for_people(',', line_ending: :lf)
  for cell in place { out.write_cell(cell) }
  for cell in feature { out.write_cell(cell) }
  out.take_text()
}

fn place_cells(line: Str, from: F64, to: F64?, nearest: Position) -> List<Text> {
  offset = nearest.offset.to_fixed(2)
  side = if offset == "0.00" { "" } else { nearest.side.name }
  [line, from.to_fixed(2), to.map(end => end.to_fixed(2)) else "", offset, side]
}

fn tree_cells(forest: Forest, index: Int, tall_height: Level) -> List<Text> {
  (frame, tree) = (forest.surface.frame, forest.trees[index])
  top = frame.center(tree.top)
  [
    "tree",
    "{index + 1}",
    coordinate(top.x),
    coordinate(top.y),
    meters_text(tree.height),
    frame.area(tree.cell_count).to_fixed(2),
    "{tree.is_tall(tall_height)}",
    "{tree.is_at_edge}",
    "POINT ({pair(top)})",
  ]
}

fn gap_cells(forest: Forest, index: Int) -> List<Text> {
  (frame, gap) = (forest.surface.frame, forest.gaps[index])
  marker = frame.center(gap.marker())
  rings = outline(frame, gap).map(ring => ring_text(frame, ring))
  [
    "gap",
    "{index + 1}",
    coordinate(marker.x),
    coordinate(marker.y),
    "",
    frame.area(gap.cell_count).to_fixed(2),
    "",
    "{gap.is_at_edge}",
    "POLYGON ({rings.join(", ")})",
  ]
}

// A ring's text ends by repeating its first corner.
fn ring_text(frame: Frame, ring: Ring) -> Text {
  pairs = ring.map(corner => pair(frame.point(F64(corner.column), F64(corner.row))))
  "({pairs.join(", ")}, {pairs[0]})"
}

fn pair(point: Point) -> Text { "{coordinate(point.x)} {coordinate(point.y)}" }

// Four places tell the smallest cells apart, and drop a float's noise.
fn coordinate(meters: F64) -> Text { meters.round_to(4).without_exponent() }
