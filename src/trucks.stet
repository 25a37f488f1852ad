// The truck that drives each route, and how much it holds.
import csv
import ./cells { trimmed }
import ./records
import ./segments { Name }

// Pounds of salt and sand together.
type Hopper = Int where 1 <= it <= 1_000_000

// Gallons of brine.
type Tank = Int where 0 <= it <= 1_000_000

pub data Truck { name: Text, hopper: Hopper, tank: Tank }

data WrittenRow { truck: Name, route: Name, hopper: Hopper, tank: Tank }

WrittenRow is csv.Csv

pub type TrucksError =
  | repeated_truck(name: Text, line: Int)
  | unknown_route(name: Text, line: Int)
  | repeated_route(name: Text, line: Int)
  | missing_route(name: Text)

pub TrucksError is Shown {
  fn text(self) -> LogLine {
    match self {
      :repeated_truck(name, line) => "truck {name} is listed again, on line {line}"
      :unknown_route(name, line) => "there's no route called {name}, on line {line}"
      :repeated_route(name, line) => "route {name} is listed again, on line {line}"
      :missing_route(name) => "route {name} has no truck"
    }
  }
}

// Returns a truck for each of `routes`, in their order.
pub fn read(text: Str, routes: [Text]) -> List<Truck> {
  known = Set.of(routes)
  var seen = Set<Text>(), by_route = Map<Text, Truck>()
  records.for_each(text, (row: WrittenRow, line: Int) => {
    (name, route) = (trimmed(row.truck), trimmed(row.route))
    if seen.has(name) { fail TrucksError.repeated_truck(name, line) }
    if not known.has(route) { fail TrucksError.unknown_route(route, line) }
    if by_route.has(route) { fail TrucksError.repeated_route(route, line) }

    seen.add(name)
    by_route[route] = Truck { name, hopper: row.hopper, tank: row.tank }
  })

  routes.map(route => by_route.get(route) else fail TrucksError.missing_route(route))
}
