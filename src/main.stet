// ducts [--json] BUILDING ROUTES...
import cli
import io
import json
import system
import ./input { Invalid, check_joins, read_building, read_routes }
import ./joint_rules { has_sound_joins }
import ./plain_text
import ./report { Report }
import ./review { Review }
import ./routes { Route }
import ./site { Site }

// Finds collisions and blocked access among a building's routes, and lists each wall's openings.
// Exits with 0 if all is clear, 1 if something needs resolving, and 2 if the input is refused.
data Options {
  building: cli.File,  // the walls, the beams and the rules for openings, as JSON
  routes: RouteFiles,  // the trades' routes, as JSON
  json: Bool,          // print the report as JSON
}

type RouteFiles = List<cli.File> where it.size > 0

Options is cli.Cli { building as "BUILDING", routes as "ROUTES" }

fn load<T: Owned>(file: cli.File, parse: fn(Str) -> T fails Invalid) -> T {
  text = io.read_text(file.path()) catch e { fail Invalid { message: "{e.unquoted()}" } }
  parse(text) catch e { fail in_file(file, e) }
}

fn in_file(file: cli.File, fault: Invalid) -> Invalid {
  Invalid { message: "{file.text()}: {fault.message}" }
}

fn load_site(options: Options) -> Site {
  claim if succeeds {
    every route in result.routes { route.is_chain() and route.has_no_repeats() }
  }

  claim if succeeds {
    every route in 0..result.routes.size { has_sound_joins(result, route) }
  }

  building = load(options.building, text => read_building(text))
  var routes = List<Route>(), file_of_route = List<Size>()
  for at, file in options.routes {
    routes.append(load(file, text => read_routes(text, routes)))
    file_of_route.grow_to(routes.size, at)
  }

  site = Site(building, routes)
  for route in 0..site.routes.size {
    check_joins(site, route) catch e { fail in_file(options.routes[file_of_route[route]], e) }
  }

  site
}

fn render(report: Report, as_json: Bool) -> Text {
  claim if as_json {
    result.bytes.last() == '\n' and json.spells(result.bytes[..result.size - 1], report)
  }

  if as_json { json.encode(report) + "\n" } else { plain_text.render(report) }
}

fn print(output: Str) fails io.Error {
  claim if succeeds { io.printed() == output.bytes }

  io.with_stdout(add => add(output))
}

fn main() -> u8 {
  // Unless the output is lost, the exit code says whether the site is clear, and all that's printed
  // is its report.
  claim every load_site(options) returned site {
    if print failed _ {
      result == 3
    } else {
      result == (if Review(site).is_clear() { 0 } else { 1 })
        and io.printed() == render(Report(site, Review(site)), options.json).bytes
    }
  }

  claim if load_site failed _ { result == 2 and print never called }
  claim load_site called or cli.report called

  options = cli.read<Options>("ducts") catch e { return cli.report(e) }
  site = load_site(options) catch e {
    return io.report(2, "ducts: {system.unquoted_line(e.message)}")
  }

  review = Review(site)
  print(render(Report(site, review), options.json)) catch e {
    return io.report(3, "ducts: the output is incomplete: {e}")
  }

  if review.is_clear() { 0 } else { 1 }
}
