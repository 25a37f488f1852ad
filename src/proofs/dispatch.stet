// Why a truck's trips carry what its route spreads, and add up to the route's load.
part of dispatch

spec fn salt_in(trips: [Trip]) -> Int { carried(trips, :salt) + carried(trips, :dissolved) }

proof fn segments_add_up(work: Work, legs: [Leg], route: Int, material: Material) {
  require every leg in legs { leg.from <= leg.to <= work.roads.segments.size }
  claim segments_on(legs, route).sum(s => work.usage_of(s, material))
    == route_total(legs, route, work.usages(material))

  if legs.size > 0 {
    segments_add_up(work, legs[..legs.size - 1], route, material)
  }
}

// Whether it has the trips for every visit to these segments, with the right loads, or else names a
// visit that really is too big.
spec fn Outcome.serves_route_or_refuses(self, work: Work, segments: [Int], truck: Truck) -> Bool {
  match self {
    :done(trips) => trips.truck == truck
      and are_trips_on(trips, work, segments)
      and carry_route_load(work, segments, trips.list)
    :refused(too_big) => is_too_big(too_big, work, segments, truck)
  }
}

proof fn trips_follow_shares(work: Work, trips: [Trip], figure: Figure) {
  require are_shares(work, visits_in(trips), 0, figure)
  claim carried(trips, figure)
    == rounded(work.county, usage_of(work, visits_in(trips), figure.material), figure)
  claim loads_match_usage(work, trips, figure)

  all = visits_in(trips)
  trips_carry_their_visits(trips, figure)
  visits.shares_add_up(work, all, figure)
  if trips.size > 0 {
    (earlier, trip) = (trips[..trips.size - 1], trips[trips.size - 1])
    visits.first_shares_stand(work, visits_in(earlier), trip.visits, figure)
    trips_follow_shares(work, earlier, figure)
    visits.none_is_negative(work, all, figure.material)
  }
}

spec fn are_added(after: [Loading], before: [Loading], trips: [Trip]) -> Bool {
  after.size == before.size
    and after.sum(loading => loading.salt) == before.sum(loading => loading.salt) + salt_in(trips)
    and every elapsed, loading in after {
      loading.trips == before[elapsed].trips + count_at(trips, elapsed)
        and loading.salt == before[elapsed].salt + salt_at(trips, elapsed)
    }
}

// Whether the trips add up to the load for these segments, and each is what it spreads.
spec fn carry_route_load(work: Work, segments: [Int], trips: [Trip]) -> Bool {
  every figure: Figure {
    used = segments.sum(s => work.usage_of(s, figure.material))
    carried(trips, figure) == rounded(work.county, used, figure)
      and loads_match_usage(work, trips, figure)
  }
}

// Whether these are a route's passes from the storm's start, and `so_far` is what they spread.
spec fn are_first_passes(
  work: Work,
  segments: [Int],
  passes: [List<Visit>],
  so_far: Usage,
) -> Bool {
  (every elapsed, pass in passes { is_pass(work, segments, elapsed, pass) })
    and (every material: Material {
      so_far.amount(material)
        == route_usage_through(work, segments, passes.size, material)
        == usage_of(work, joined(passes), material)
    })
    and every figure: Figure { are_shares(work, joined(passes), 0, figure) }
}

proof fn pass_follows_on(work: Work, earlier: [Visit], pass: [Visit]) {
  require every figure: Figure {
    are_shares(work, earlier, 0, figure)
      and are_shares(work, pass, usage_of(work, earlier, figure.material), figure)
  }

  claim every figure: Figure { are_shares(work, earlier + pass, 0, figure) } by {
    visits.shares_go_on(work, earlier, pass, figure)
  }
}

proof fn all_passes_serve_route(work: Work, segments: [Int], trips: Trips, so_far: Usage) {
  require are_first_passes(work, segments, trips.passes, so_far)
  require every s in segments { has_hours(work, s, trips.passes.size) }
  claim carry_route_load(work, segments, trips.list)

  prove every figure: Figure {
    carried(trips.list, figure) == rounded(work.county, so_far.amount(figure.material), figure)
      and loads_match_usage(work, trips.list, figure)
  } by {
    trips_follow_shares(work, trips.list, figure)
  }

  prove every material: Material {
    every s in segments {
      visits.usage_through(work, s, trips.passes.size, material) == work.usage_of(s, material)
    }
  }
}

proof fn trips_add_up(plan: Plan, routes: [Trips]) {
  spec legs = plan.work.roads.legs

  require routes.size == plan.work.roads.routes.size
  require every route, trips in routes {
    carry_route_load(plan.work, segments_on(legs, route), trips.list)
  }

  claim every route, trips in routes {
    every figure: Figure {
      carried(trips.list, figure) == plan.route_loads[route].amount(figure)
    }
  } by {
    segments_add_up(plan.work, legs, route, figure.material)
  }

  claim routes.map(trips => salt_in(trips.list))
    == plan.route_loads.map(load => load.salt + load.dissolved)
}
