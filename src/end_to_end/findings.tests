// Collisions and blocked access, between routes and with the building.
import server/scenarios { CommandResult }
import ./helpers { north_uncut, route_json, run_on }

test "equal boxes in two routes collide" with scenarios {
  boxes: List<Text> = [`{"x": [1000, 1400], "y": [1000, 4000], "z": [3000, 3400]}`]
  stdout = """
    Collisions
      route             collides with     where
      air/Supply box 1  air/Return box 1  x 1000..1400, y 1000..4000, z 3000..3400

    {north_uncut}

    1 collision, 0 cases of blocked access, 0 openings, 0 unresolved crossings

    """
  expect run_on([route_json("Supply", boxes), route_json("Return", boxes)])
    == CommandResult { exit_code: 1, stdout }
}
