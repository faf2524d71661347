// Finds the complete routes that survive on a river, given the crocodiles counted so far.
import ./river { Crocodile, River }
import ./rules { is_walk, survives }

pub type Route = List<Crocodile>

fn can_count_next(river: River, counted: [Crocodile], next: Crocodile) -> Bool {
  river.is_in_reach(counted, next) and not counted.has(next)
}

// Returns one surviving route. It's much quicker than listing them all.
pub fn find_route(river: River, counted: [Crocodile]) -> Route? {
  proved require is_walk(river, counted)
  claim if result is some(route) { survives(river, counted, route) }
  claim if result is none {
    every route: Route { not survives(river, counted, route) }
  }

  if counted.size == river.crocodile_count() {
    return if river.is_bank_in_reach(counted) { copy counted } else { none }
  }

  for next in 0..river.crocodile_count() {
    invariant every route: Route {
      if survives(river, counted, route) { route[counted.size] >= next }
    }

    if can_count_next(river, counted, next) and find_route(river, counted + [next]) is some(route) {
      return route
    }
  }

  none
}

// Returns the surviving routes in alphabetical order.
pub fn all_routes(river: River, counted: [Crocodile]) -> List<Route> {
  proved require is_walk(river, counted)
  claim every route in result { survives(river, counted, route) }
  claim every route: Route {
    if survives(river, counted, route) { result.has(route) }
  }

  // No route is listed twice, so the size of the list is the number of routes.
  claim result.all_distinct(route => route)

  if counted.size == river.crocodile_count() {
    return if river.is_bank_in_reach(counted) { [copy counted] } else { [] }
  }

  var found = List<Route>()
  for next in 0..river.crocodile_count() {
    invariant every route: Route {
      if survives(river, counted, route) and route[counted.size] < next { found.has(route) }
    }

    invariant every route in found {
      survives(river, counted, route) and route[counted.size] < next
    }

    if can_count_next(river, counted, next) { found.append(all_routes(river, counted + [next])) }
  }

  found
}
