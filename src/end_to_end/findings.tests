// Collisions and blocked access, between routes and with the building.
import server/scenarios { CommandResult }
import ./helpers { north_heading, north_uncut, north_wall, route_json, run_on, trade_json }

test "equal boxes in two routes collide" with scenarios {
  boxes: List<Text> = [`{"x": [1000, 1400], "y": [1000, 4000], "z": [3000, 3400]}`]
  stdout = """
    Collisions
      route             collides with     where
      air/Supply box 1  air/Return box 1  x 1000..1400, y 1000..4000, z 3000..3400

    {north_uncut}

    1 collision, 0 cases of blocked access, 0 openings, 0 unresolved crossings

    """
  expect run_on([route_json("Supply", boxes), route_json("Return", boxes)])
    == CommandResult { exit_code: 1, stdout }
}

test "a beam in a crossed wall blocks access once it stands out by 1 mm" with scenarios {
  beams: List<Text> = [
    `{"name": "Flush", "x": [0, 4000], "y": [10000, 10300], "z": [3700, 4200]}`,
    `{"name": "Proud", "x": [4000, 9000], "y": [9999, 10300], "z": [3700, 4200]}`,
  ]
  a = route_json(
    "A",
    [`{"x": [1000, 1400], "y": [5000, 15000], "z": [3000, 3500]}`],
    `"maintenance": {"above": 500}`,
  )
  b = route_json(
    "B",
    [`{"x": [6000, 6400], "y": [5000, 15000], "z": [3000, 3500]}`],
    `"maintenance": {"above": 500}`,
  )
  stdout = """
    Blocked access
      route        blocked by  where
      air/B box 1  beam Proud  x 6000..6400, y 9999..10300, z 3700..4000

    {north_heading}
      opening  offset  sill  width  height  for
      North-1     975  2975    450     550  air/A box 1
      North-2    5975  2975    450     550  air/B box 1

    0 collisions, 1 case of blocked access, 2 openings, 0 unresolved crossings

    """
  expect run_on([a, b], beams: beams) == CommandResult { exit_code: 1, stdout }
}

test "JSON lists collisions, blocked access and unresolved crossings" with scenarios {
  beams: List<Text> = [`{"name": "B1", "x": [0, 20000], "y": [6000, 6400], "z": [3400, 3900]}`]
  supply = route_json("S", [`{"x": [1000, 1400], "y": [5000, 15000], "z": [3000, 3500]}`])
  tray = route_json(
    "Tray",
    [`{"x": [500, 4000], "y": [9500, 9800], "z": [3200, 3300]}`],
    `"maintenance": {"north": 300}`,
  )
  stdout = `{"collisions":[`
    + `{"piece":{"trade":"air","route":"S","first_box":1,"last_box":1},`
    + `"obstacle":{"beam":"B1"},`
    + `"region":{"x":[1000,1400],"y":[6000,6400],"z":[3400,3500]}},`
    + `{"piece":{"trade":"air","route":"S","first_box":1,"last_box":1},`
    + `"obstacle":{"piece":{"trade":"power","route":"Tray","first_box":1,"last_box":1}},`
    + `"region":{"x":[1000,1400],"y":[9500,9800],"z":[3200,3300]}}],`
    + `"blocked_access":[{"piece":{"trade":"power","route":"Tray","first_box":1,"last_box":1},`
    + `"obstacle":{"wall":"North"},`
    + `"region":{"x":[500,4000],"y":[10000,10100],"z":[3200,3300]}}],`
    + `"joints":[],"walls":[{"name":"North","along":"x","start":0,"foot":0,"thickness":300,`
    + `"openings":[],"unresolved":[`
    + `{"crossing":{"trade":"air","route":"S","first_box":1,"last_box":1},`
    + `"dimensions":{"offset":975,"sill":2975,"width":450,"height":550},`
    + `"reason":"the wall allows no openings"}]}]}`
    + "\n"
  expect run_on(
    [supply],
    walls: [north_wall(`"allows_openings": false`)],
    beams: beams,
    files: [("power", trade_json("power", [tray]))],
    arguments: "--json hall air power",
  ) == CommandResult { exit_code: 1, stdout }
}
