// Checks whole reviews of the random sites, first of all against the slow model.
import ./blocks { Block, block, common, enclose, meet }
import ./building { Building, Wall }
import ./geometry { Axis, Cuboid }
import ./input { Invalid, check_joins }
import ./model
import ./random_sites { SiteKind, random_site, site_count, with_grids }
import ./review { Review }
import ./routes { Route }
import ./samples { from_other_end }
import ./schedule { Reason }
import ./site { Site }
import ./zones { Zone }

test "each box runs as the model says" {
  for route in random_site(each(SiteKind.plain.end..site_count)).routes {
    for at in 0..route.segments.size {
      expect [0, 1, 2].filter(axis => route.runs_along(at, Axis.all[axis]))
        == model.directions(route, at)
    }
  }
}

test "the clashes are the model's" {
  site = random_site(each(0..site_count))
  expect Review(site).clashes == model.find_clashes(site)
}

test "each of the model's crossings is listed once, and nothing else is" {
  site = random_site(each(0..site_count))
  crossings = model.find_crossings(site)
  for wall, schedule in Review(site).schedules {
    listed = schedule.openings.flat_map(opening => opening.requests)
      + schedule.unresolved.map(unresolved => unresolved.request)
    expected = crossings.filter(crossing => crossing.wall == wall)
    expect listed
        .map(request => (request.crossing.route, Int(request.crossing.inside.first), request.hole))
        .sorted()
      == expected.map(crossing => (crossing.route, crossing.inside[0], crossing.hole.to_cuboid()))
  }
}

test "the joints are the model's" {
  site = random_site(each(SiteKind.branches.seeds()))
  found = Review(site).joints.map(joint => {
    Zone { x, y, z } = joint.zone
    row = model.positions(site.routes[joint.main])
      .filter(at => joint.row.first <= at <= joint.row.last)
    model.Joint {
      end: joint.end,
      main: joint.main,
      row,
      zone: Block { low: [x.0, y.0, z.0], high: [x.1, y.1, z.1] },
    }
  })

  expect found == model.find_joints(site)
}

test "a branch is refused just where the model finds a fault" {
  whole = random_site(each(SiteKind.branches.seeds()))
  site = Site(whole.building, whole.routes[1..])  // So some mains are missing.
  joints = model.find_joints(site)
  for at, route in site.routes {
    if model.fault_in_joins(site, joints, at) is some(fault) {
      expect check_joins(site, at) fails Invalid { message: "route {route.name}: {fault}" }
    } else {
      check_joins(site, at)
    }
  }
}

test "each opening serves a crossing, and is no larger than its crossings need" {
  for schedule in Review(random_site(each(0..site_count))).schedules {
    for opening in schedule.openings {
      expect block(opening.cut) == enclose(opening.requests.map(request => block(request.hole)))
    }
  }
}

test "no opening cuts a beam, or the wall behind its end" {
  site = random_site(each(0..site_count))
  for at, schedule in Review(site).schedules {
    beams = site.building.beams.map(beam => model.carried_through(beam, site.building.walls[at]))
    for opening in schedule.openings {
      expect not beams.any(beam => meet(block(opening.cut), beam))
    }
  }
}

test "in a lone wall, nearby openings stay apart only if merging them would cut a beam" {
  crowded = random_site(each(0..site_count))
  building = Building { ..crowded.building, walls: crowded.building.walls[..1] }
  cuts =
    Review(Site(building, crowded.routes)).schedules[0].openings.map(opening => block(opening.cut))
  reach = [building.merge_distance + 1; 3]
  for at, cut in cuts {
    for neighbor in cuts[..at].filter(other => meet(cut.padded(reach, reach), other)) {
      var merged = enclose([cut, neighbor])
      for _ in cuts { merged = enclose(cuts.filter(other => meet(merged, other))) }
      expect building.beams.any(
        beam => meet(merged, model.carried_through(beam, building.walls[0]))
      )
    }
  }
}

fn cuts_of(site: Site) -> List<List<Cuboid>> {
  Review(site).schedules.map(schedule => schedule.openings.map(opening => opening.cut))
}

test "with nothing in the way, holes share an opening just where they're near" {
  crowded = random_site(each(0..site_count))
  wall = Wall { ..crowded.building.walls[0], allows_openings: true }
  site = Site(Building { ..crowded.building, walls: [wall], beams: [] }, crowded.routes)
  border = [Int(wall.edge_distance); 3]
  holes = model.find_crossings(site).map(crossing => crossing.hole).filter(hole => {
    needed = hole.padded(border, border)
    model.sideways(model.thin_axis(wall))
      .all(side => common(needed, block(wall.box), side) == needed.millimeters(side))
  })

  merged = model.merge_holes(holes, site.building.merge_distance)
    .sorted_by(cut => (cut.low[1 - model.thin_axis(wall)], cut.low[2]))
  expect cuts_of(site)[0].map(block) == merged
}

// These tests change a site in a way that shouldn't matter, and compare the two reviews.

fn without_joins(site: Site) -> Site {
  Site(site.building, site.routes.map(route => Route { ..route, joins: [] }))
}

test "`joins` only removes findings, and leaves the openings as they are" {
  site = random_site(each(SiteKind.branches.seeds()))
  (joined, apart) = (Review(site), Review(without_joins(site)))
  expect joined.clashes == apart.clashes.filter(clash => joined.clashes.has(clash))
  expect joined.schedules == apart.schedules and apart.joints.is_empty()
}

test "a grid changes no collision, blocked access or joint" {
  site = random_site(each(0..SiteKind.grids.start))
  grid = each(2, 7, 1_000_000_000_000_000)
  (plain, rounded) = (Review(site), Review(with_grids(site, () => grid)))
  expect rounded.clashes == plain.clashes and rounded.joints == plain.joints
}

test "the order in which routes are submitted doesn't move an opening" {
  site = random_site(each(0..site_count))
  expect cuts_of(Site(site.building, site.routes.reversed())) == cuts_of(site)
}

test "listing routes from their other ends doesn't move an opening" {
  site = random_site(each(0..site_count))
  turned = site.routes.map(from_other_end)
  expect cuts_of(Site(site.building, turned)) == cuts_of(site)
}

// Gives each clash by its two solids, since their positions depend on how the routes are listed.
fn findings_of(site: Site) -> List<(Bool, List<Cuboid>)> {
  findings = Review(site).clashes.map(clash => {
    solids = [site.segment(clash.segment).solid(), site.solid(clash.obstacle)]
    (clash.kind == :collision, solids.sorted())
  })

  findings.sorted()
}

test "neither the order of the routes nor the end that they're listed from changes a finding" {
  site = random_site(each(0..site_count))
  turned = site.routes.map(from_other_end)
  expect findings_of(Site(site.building, each(turned, site.routes.reversed()))) == findings_of(site)
}

// These tests show that the random sites are hard enough for those above to mean something.

test "the random sites reach the rare outcomes" {
  reviews = List.filled_by(site_count, seed => Review(random_site(seed)))
  schedules = reviews.flat_map(review => review.schedules)
  expect schedules.count(schedule => schedule.openings.any(opening => opening.requests.size > 2))
    >= 20
  expect schedules.count(schedule => schedule.unresolved.any(left => left.reason is :crowded(_)))
    >= 3
  expect reviews.any(
    review => review.clashes.any(
      clash => clash.obstacle is :segment(other) and other.route == clash.segment.route
    )
  )
}

test "some of the random crossings have a fitting in front of the wall" {
  crossings =
    List.filled_by(site_count, seed => model.find_crossings(random_site(seed))).flat_map(all => all)
  expect crossings.count(
    crossing => crossing.inside.last() != crossing.inside[0] + crossing.inside.size - 1
  ) >= 3
}

test "the random branches reach the rare outcomes" {
  var of_siblings = 0, of_bare_overlaps = 0, long_rows = 0, broken_rows = 0, flat_zones = 0
  for seed in SiteKind.branches.seeds() {
    site = random_site(seed)
    joints = model.find_joints(site)
    long_rows += joints.count(joint => joint.row.size > 2)
    broken_rows += joints.count(
      joint => joints.count(one => (one.end, one.main) == (joint.end, joint.main)) > 1
    )
    flat_zones += joints.count(joint => not meet(joint.zone, joint.zone))
    for clash in Review(without_joins(site)).clashes {
      :segment(other) = clash.obstacle else continue
      if not model.is_excused(site, joints, clash.segment, clash.obstacle) { continue }
      (a, b) = (site.routes[clash.segment.route], site.routes[other.route])
      of_siblings += Int(not model.is_branch_of(a, b) and not model.is_branch_of(b, a))
      of_bare_overlaps += Int(
        meet(block(site.segment(clash.segment).bare), block(site.segment(other).bare))
      )
    }
  }

  expect of_siblings >= 100 and of_bare_overlaps >= 100
  expect long_rows >= 20 and broken_rows >= 20 and flat_zones >= 5
}

test "the random grids merge openings, and leave crossings unresolved for each reason" {
  var merges = 0, reasons = List<Reason>()
  for seed in SiteKind.grids.seeds() {
    site = random_site(seed)
    before = Review(with_grids(site, () => 1)).schedules
    for wall, schedule in Review(site).schedules {
      was_left = before[wall].unresolved.map(left => left.request.crossing)
      newly_left = schedule.unresolved.filter(left => not was_left.has(left.request.crossing))
      reasons.append(newly_left.map(left => left.reason))
      merges += Int(newly_left.is_empty() and schedule.openings.size < before[wall].openings.size)
    }
  }

  expect merges >= 10 and reasons.count(reason => reason is :crowded(_)) >= 1
  expect reasons.count(reason => reason is :refused(:near_edge)) >= 10
  expect reasons.count(reason => reason is :refused(:obstructed(_))) >= 10
}
