// Branches: the joints that are listed, what those excuse, and when `joins` is refused.
import json
import server/scenarios { CommandResult }
import ../main { File }
import ./helpers { north_heading, north_uncut, refused, route_json, run_on, trade_json }

const serviced_main = route_json(
  "Main",
  [`{"x": [5000, 6000], "y": [0, 15000], "z": [4000, 4600]}`],
  `"insulation": 50, "maintenance": {"all": 300}`,
)

// It ends at `serviced_main`, and at nothing else.
fn branch_json(name: Str, joins: List<Text>) -> Text {
  route_json(
    name,
    [`{"x": [6000, 9000], "y": [3000, 3400], "z": [4150, 4450]}`],
    `"joins": ` + json.encode(joins),
  )
}

test "an insulated branch neither collides with its main nor blocks its access" with scenarios {
  drop = route_json(
    "Drop",
    [
      `{"x": [6000, 6200], "y": [3000, 3400], "z": [4150, 4450]}`,
      `{"x": [6200, 9000], "y": [3000, 3400], "z": [4150, 4450]}`,
      `{"x": [8600, 9000], "y": [3000, 3400], "z": [2500, 4150]}`,
    ],
    `"joins": ["Main"], "insulation": 30`,
  )
  stdout = """
    Joints
      branch          main            zone
      air/Drop box 1  air/Main box 1  x 5620..6380, y 2620..3780, z 3770..4830

    {north_heading}
      opening  offset  sill  width  height  for
      North-1    4925  3925   1150     750  air/Main box 1

    0 collisions, 0 cases of blocked access, 1 opening, 0 unresolved crossings

    """
  expect run_on([serviced_main, drop]) == CommandResult { stdout }
}

test "two branches may meet inside a main that's in a later file" with scenarios {
  east = route_json(
    "East",
    [`{"x": [5500, 9000], "y": [2900, 3300], "z": [4150, 4450]}`],
    `"joins": ["Main"], "insulation": 50`,
  )
  west = route_json(
    "West",
    [
      `{"x": [1000, 1400], "y": [2900, 3300], "z": [2500, 4150]}`,
      `{"x": [1000, 5500], "y": [2900, 3300], "z": [4150, 4450]}`,
    ],
    `"joins": ["Main"], "insulation": 50`,
  )
  trunk = route_json(
    "Main",
    [
      `{"x": [5000, 6000], "y": [0, 3000], "z": [4000, 4600]}`,
      `{"x": [5000, 6000], "y": [3000, 6000], "z": [4000, 4600]}`,
      `{"x": [5000, 6000], "y": [6000, 15000], "z": [4000, 4600]}`,
    ],
    `"insulation": 50`,
  )
  stdout = """
    Joints
      branch          main                zone
      air/East box 1  air/Main boxes 1-2  x 5400..6100, y 2800..3400, z 4050..4550
      air/West box 2  air/Main boxes 1-2  x 4900..5600, y 2800..3400, z 4050..4550

    {north_heading}
      opening  offset  sill  width  height  for
      North-1    4925  3925   1150     750  air/Main box 3

    0 collisions, 0 cases of blocked access, 1 opening, 0 unresolved crossings

    """
  expect run_on(
    [east, west],
    files: [("mains", trade_json("air", [trunk]))],
    arguments: "hall air mains",
  ) == CommandResult { stdout }
}

test "joints are listed by the branch, its box, the main and its boxes" with scenarios {
  rung = route_json(
    "Rung",
    [`{"x": [100, 900], "y": [900, 1100], "z": [0, 100]}`],
    `"joins": ["West", "East"]`,
  )
  east = route_json("East", [`{"x": [900, 1000], "y": [0, 5000], "z": [0, 100]}`])
  west = route_json("West", [
    `{"x": [0, 100], "y": [0, 1000], "z": [0, 100]}`,
    `{"x": [0, 100], "y": [1000, 5000], "z": [0, 100]}`,
  ])
  arch = route_json(
    "Arch",
    [
      `{"x": [0, 100], "y": [3000, 3100], "z": [100, 900]}`,
      `{"x": [0, 1000], "y": [3000, 3100], "z": [900, 1000]}`,
      `{"x": [900, 1000], "y": [3000, 3100], "z": [100, 900]}`,
    ],
    `"joins": ["East", "West"]`,
  )
  stdout = """
    Joints
      branch          main                zone
      air/Rung box 1  air/East box 1      x 900..900, y 900..1100, z 0..100
      air/Rung box 1  air/West boxes 1-2  x 100..100, y 900..1100, z 0..100
      air/Arch box 1  air/West box 2      x 0..100, y 3000..3100, z 100..100
      air/Arch box 3  air/East box 1      x 900..1000, y 3000..3100, z 100..100

    {north_uncut}

    0 collisions, 0 cases of blocked access, 0 openings, 0 unresolved crossings

    """
  expect run_on([rung, east, west, arch]) == CommandResult { stdout }
}

test "a bypass has a joint with each of its mains, which JSON lists too" with scenarios {
  flow = route_json(
    "Flow",
    [`{"x": [2000, 2100], "y": [1000, 9000], "z": [500, 600]}`],
    `"insulation": 40`,
  )
  back = route_json(
    "Return",
    [`{"x": [3000, 3100], "y": [1000, 9000], "z": [500, 600]}`],
    `"insulation": 20, "maintenance": {"above": 200, "west": 100}`,
  )
  bypass = route_json(
    "Bypass",
    [`{"x": [2100, 3000], "y": [5000, 5050], "z": [525, 575]}`],
    `"joins": ["Return", "Flow"], "insulation": 10`,
  )
  stdout = `{"collisions":[],"blocked_access":[],"joints":[`
    + `{"branch":{"trade":"water","route":"Bypass","first_box":1,"last_box":1},`
    + `"main":{"trade":"water","route":"Flow","first_box":1,"last_box":1},`
    + `"zone":{"x":[2050,2150],"y":[4950,5100],"z":[475,625]}},`
    + `{"branch":{"trade":"water","route":"Bypass","first_box":1,"last_box":1},`
    + `"main":{"trade":"water","route":"Return","first_box":1,"last_box":1},`
    + `"zone":{"x":[2770,3230],"y":[4770,5280],"z":[295,805]}}],`
    + `"walls":[{"name":"North","along":"x","start":0,"foot":0,"thickness":300,`
    + `"openings":[],"unresolved":[]}]}`
    + "\n"
  expect run_on(
    [],
    files: [("water", trade_json("water", [flow, back, bypass]))],
    arguments: "--json hall water",
  ) == CommandResult { stdout }
}

test "a branch that runs along its main blocks it, as does a tray in the zone" with scenarios {
  drop = route_json(
    "Drop",
    [
      `{"x": [6000, 6600], "y": [3000, 3400], "z": [4150, 4450]}`,
      `{"x": [6200, 6600], "y": [3400, 8000], "z": [4150, 4450]}`,
    ],
    `"joins": ["Main"], "insulation": 30`,
  )
  tray = route_json("Tray", [`{"x": [6100, 6200], "y": [2880, 2980], "z": [0, 7000]}`])
  stdout = """
    Collisions
      route           collides with     where
      air/Drop box 1  power/Tray box 1  x 6100..6200, y 2970..2980, z 4120..4480

    Blocked access
      route           blocked by        where
      air/Main box 1  air/Drop box 2    x 6170..6350, y 3370..8030, z 4120..4480
      air/Main box 1  power/Tray box 1  x 6100..6200, y 2880..2980, z 3650..4950

    Joints
      branch          main            zone
      air/Drop box 1  air/Main box 1  x 5620..6380, y 2620..3780, z 3770..4830

    {north_heading}
      opening  offset  sill  width  height  for
      North-1    4925  3925   1150     750  air/Main box 1

    1 collision, 2 cases of blocked access, 1 opening, 0 unresolved crossings

    """
  expect run_on(
    [serviced_main, drop],
    files: [("power", trade_json("power", [tray]))],
    arguments: "hall air power",
  ) == CommandResult { exit_code: 1, stdout }
}

test "two boxes collide if one takes space beyond the zone, or they overlap bare" with scenarios {
  trunk = route_json(
    "Main",
    [
      `{"x": [5000, 6000], "y": [0, 3000], "z": [4000, 4600]}`,
      `{"x": [5000, 6000], "y": [3000, 3400], "z": [4000, 4600], "maintenance": {"east": 900}}`,
      `{"x": [5000, 6000], "y": [3400, 9000], "z": [4000, 4600], "maintenance": {"east": 400}}`,
    ],
    `"insulation": 50`,
  )
  drop = route_json(
    "Drop",
    [`{"x": [6000, 9000], "y": [2580, 2980], "z": [4150, 4450]}`],
    `"joins": ["Main"], "insulation": 30`,
  )
  hook = route_json(
    "Hook",
    [
      `{"x": [6000, 6300], "y": [7000, 7100], "z": [4200, 4300]}`,
      `{"x": [6200, 6300], "y": [7100, 7200], "z": [4200, 4300]}`,
      `{"x": [5950, 6300], "y": [7200, 7300], "z": [4200, 4300]}`,
      `{"x": [6200, 6300], "y": [7200, 7300], "z": [4300, 4700]}`,
    ],
    `"joins": ["Main"]`,
  )
  stdout = """
    Collisions
      route           collides with   where
      air/Main box 2  air/Drop box 1  x 5970..6050, y 2950..3010, z 4120..4480
      air/Main box 3  air/Hook box 3  x 5950..6050, y 7200..7300, z 4200..4300

    Joints
      branch          main            zone
      air/Drop box 1  air/Main box 1  x 5920..6080, y 2500..3060, z 4070..4530
      air/Hook box 1  air/Main box 3  x 5550..6450, y 6550..7550, z 3750..4750

    {north_uncut}

    2 collisions, 0 cases of blocked access, 0 openings, 0 unresolved crossings

    """
  expect run_on([trunk, drop, hook]) == CommandResult { exit_code: 1, stdout }
}

test "a joint excuses nothing with its main's main, or with a wall" with scenarios {
  trunk = route_json(
    "Main",
    [`{"x": [1000, 15000], "y": [8900, 9900], "z": [4000, 4600]}`],
    `"insulation": 50`,
  )
  feed = route_json(
    "Feed",
    [`{"x": [4000, 4400], "y": [9900, 14000], "z": [4150, 4450]}`],
    `"joins": ["Main"], "insulation": 50, "maintenance": {"all": 200}`,
  )
  tap = route_json(
    "Tap",
    [`{"x": [4400, 4620], "y": [9960, 10060], "z": [4250, 4350]}`],
    `"joins": ["Feed"], "insulation": 20`,
  )
  stdout = """
    Collisions
      route           collides with  where
      air/Main box 1  air/Tap box 1  x 4380..4640, y 9940..9950, z 4230..4370
      air/Tap box 1   wall North     x 4380..4640, y 10000..10080, z 4230..4370

    Joints
      branch          main            zone
      air/Feed box 1  air/Main box 1  x 3700..4700, y 9600..10200, z 3850..4750
      air/Tap box 1   air/Feed box 1  x 4130..4670, y 9690..10330, z 3980..4620

    {north_heading}
      opening  offset  sill  width  height  for
      North-1    3925  4075    550     450  air/Feed box 1

    2 collisions, 0 cases of blocked access, 1 opening, 0 unresolved crossings

    """
  expect run_on([trunk, feed, tap]) == CommandResult { exit_code: 1, stdout }
}

test "a branch that goes right through its main doesn't end at it" with scenarios {
  drop = route_json(
    "Drop",
    [`{"x": [4000, 9000], "y": [3000, 3400], "z": [4150, 4450]}`],
    `"joins": ["Main"], "insulation": 30`,
  )
  expect run_on([serviced_main, drop]) == refused("air: route Drop: doesn't end at Main")
}

test "a route can't join another trade's" with scenarios {
  drain = route_json(
    "Drain",
    [`{"x": [5400, 5450], "y": [3000, 3050], "z": [500, 4000]}`],
    `"joins": ["Main"]`,
  )
  expect run_on(
    [serviced_main],
    files: [("water", trade_json("water", [drain]))],
    arguments: "hall air water",
  ) == refused("water: route Drain: water has no route Main")
}

test "the first faulty entry of `joins` is named" with scenarios {
  far = route_json("Far", [`{"x": [0, 100], "y": [0, 900], "z": [0, 100]}`])
  cases: List<(List<Text>, Text)> = [
    (["Main", "Drop", "Main"], "joins itself"),
    (["Drop", "Drop"], "joins itself"),
    (["Main", "Main", "Drop"], "joins Main twice"),
    (["Main", "Gone", "Gone", "Far"], "air has no route Gone"),
    (["Main", "Far", "Far", "Gone"], "doesn't end at Far"),
  ]
  for (joins, fault) in cases {
    expect run_on([serviced_main, branch_json("Drop", joins), far])
      == refused("air: route Drop: {fault}")
  }
}

test "the first faulty branch is named with its file, after any other refusal" with scenarios {
  files: List<File> = [
    ("empty", trade_json("air", [])),
    ("one", trade_json("air", [branch_json("Sound", ["Main"]), branch_json("A", ["Gone"])])),
    ("two", trade_json("air", [branch_json("B", ["B"])])),
  ]
  (arguments, fault) = each(
    ("hall empty one two air", "one: route A: air has no route Gone"),
    ("hall air empty two one", "two: route B: joins itself"),
    ("hall two air air", "air: two routes of air are named Main"),
    ("hall two gas", "gas: no such file or folder"),
  )
  expect run_on([serviced_main], files: files, arguments: arguments) == refused(fault)
}
