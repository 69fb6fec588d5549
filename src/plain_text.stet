// Lays a report out for people to read.
import unicode { Align, format_table }
import ./report { ClashRow, Dimensions, JointRow, Region, Report, WallSheet }

pub fn render(report: Report) -> Text {
  var sections = List<Text>()
  if not report.collisions.is_empty() {
    sections.push("Collisions\n" + clash_table(report.collisions, "collides with"))
  }

  if not report.blocked_access.is_empty() {
    sections.push("Blocked access\n" + clash_table(report.blocked_access, "blocked by"))
  }

  if not report.joints.is_empty() { sections.push("Joints\n" + joint_table(report.joints)) }

  for wall in report.walls {
    sections.push(opening_section(wall))
    if not wall.unresolved.is_empty() { sections.push(unresolved_section(wall)) }
  }

  sections.push(summary(report))
  sections.join("\n")
}

fn clash_table(clashes: [ClashRow], relation: Str) -> Text {
  var rows: List<List<Text>> = [["route", relation, "where"]]
  for clash in clashes {
    rows.push([clash.piece.label(), clash.obstacle.label(), region_text(clash.region)])
  }

  indented_table(rows, [])
}

fn joint_table(joints: [JointRow]) -> Text {
  var rows: List<List<Text>> = [["branch", "main", "zone"]]
  for joint in joints {
    rows.push([joint.branch.label(), joint.main.label(), region_text(joint.zone)])
  }

  indented_table(rows, [])
}

fn region_text(region: Region) -> Text {
  Region { x, y, z } = region
  "x {x.0}..{x.1}, y {y.0}..{y.1}, z {z.0}..{z.1}"
}

fn opening_section(wall: WallSheet) -> Text {
  heading = "Wall {wall.name}: {wall.thickness} mm thick, "
    + "offsets from {wall.along.name} = {wall.start}, sills from z = {wall.foot}\n"
  if wall.openings.is_empty() { return heading + "  no openings\n" }

  var rows = List<List<Text>>()
  rows.push(dimension_headings("opening", "for"))
  for opening in wall.openings {
    users = opening.crossings.map(piece => piece.label()).join(", ")
    rows.push(dimension_cells(opening.mark, opening.dimensions, users))
  }

  heading + indented_table(rows, dimension_alignments)
}

fn unresolved_section(wall: WallSheet) -> Text {
  var rows = List<List<Text>>()
  rows.push(dimension_headings("crossing", "why"))
  for row in wall.unresolved {
    rows.push(dimension_cells(row.crossing.label(), row.dimensions, row.reason))
  }

  "Unresolved in wall {wall.name} (do not cut)\n" + indented_table(rows, dimension_alignments)
}

const dimension_alignments: List<Align> = [:left, :right, :right, :right, :right]

fn dimension_headings(first: Str, last: Str) -> List<Text> {
  [first, "offset", "sill", "width", "height", last]
}

fn dimension_cells(first: Str, dimensions: Dimensions, last: Str) -> List<Text> {
  Dimensions { offset, sill, width, height } = dimensions
  [first, "{offset}", "{sill}", "{width}", "{height}", last]
}

fn indented_table(rows: [List<Text>], alignments: [Align]) -> Text {
  format_table(rows, alignments).lines().map(line => "  {line}\n").join("")
}

fn summary(report: Report) -> Text {
  counts = [
    report.collisions.size.with_noun("collision", "collisions"),
    report.blocked_access.size.with_noun("case of blocked access", "cases of blocked access"),
    report.walls.sum(wall => wall.openings.size).with_noun("opening", "openings"),
    report.walls
      .sum(wall => wall.unresolved.size)
      .with_noun("unresolved crossing", "unresolved crossings"),
  ]
  counts.join(", ") + "\n"
}
