import ./random_sites { random_site, site_count }
import ./routes { Margins, Segment }
import ./samples { bare_route, cuboid, duct, hall, long_wall, route_of }

fn report_on(site: Site) -> Report { Report(site, Review(site)) }

test "an opening is measured from the wall's own corner, wherever that is" {
  wall = Wall { ..long_wall(), box: cuboid((500, 750), (-3000, 6000), (1000, 5000)) }
  pipe = bare_route([
    cuboid((0, 600), (-1000, -900), (1500, 1700)),
    cuboid((600, 2000), (-1000, -900), (1500, 1700)),
  ])
  [sheet] = report_on(hall([pipe], walls: [wall])).walls else panic("there's one wall")
  expect (sheet.along, sheet.start, sheet.foot, sheet.thickness) == (:y, -3000, 1000, 250)
  expect sheet.openings.map(row => row.dimensions)
    == [Dimensions { offset: 1980, sill: 480, width: 140, height: 240 }]
  expect sheet.openings[0].crossings.map(piece => piece.label()) == ["air/A boxes 1-2"]
}

test "a collision's region leaves out the maintenance space" {
  stub = route_of([
    Segment { bare: duct((-1000, 50)), insulation: 10, maintenance: Margins { above: 500 } },
  ])
  expect report_on(hall([stub])).collisions.map(row => (row.obstacle.label(), row.region))
    == [("wall W", Region { x: (990, 1410), y: (0, 60), z: (1990, 2310) })]
}

test "each unresolved crossing says why" {
  routes = [(50, 500), (2000, 900), (1000, 1000), (1100, 1100)].map(((x, z)) => bare_route([
    cuboid((x, x + 100), (-900, 900), (z, z + 100)),
  ]))
  report = report_on(hall(routes, beams: [cuboid((1150, 5000), (0, 200), (700, 1050))]))
  expect report.walls[0].unresolved.map(row => row.reason) == [
    "wouldn't stay 100 mm inside the wall's edges",
    "would run into beam B",
    "overlaps W-1, and a shared opening would run into a beam or a wall",
  ]
}

test "every row's dimensions are multiples of its wall's grid" {
  site = random_site(each(0..site_count))
  for at, sheet in report_on(site).walls {
    rows = sheet.openings.map(row => row.dimensions) + sheet.unresolved.map(row => row.dimensions)
    lengths = rows.flat_map(row => [row.offset, row.sill, row.width, row.height])
    expect lengths.all(length => length % site.building.walls[at].grid == 0)
  }
}
