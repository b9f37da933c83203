// Judges the positions on a request's green by that request's limits.
import ./geometry { Point }
import ./obstacles { Faults, Rule, as_faults }
import ./outline { encloses, keeps_clear }
import ./recovery { Cup, avoids_other_cups, is_far_from_other_cups }
import ./request { Request }
import ./spots { Spot, is_judged_right, is_spot, points_inside, suits }
import ./survey { is_gentle, is_surveyed }
import ./terrain { Terrain }

// Making one goes through the whole survey, so a green's plan makes just one.
pub type Site { pub readonly request: read Request, terrain: Terrain }
  claim @terrain.survey == @request.green.survey and @terrain.limit == @request.limits.max_slope

pub fn Site.new(request: Request) -> Site {
  claim result.request == request

  Site { request, terrain: Terrain(request.green.survey, request.limits.max_slope) }
}

// Judges the ground at any point, but doesn't ask whether it's inside the outline.
pub fn Site.inspect(self, at: Point) -> Spot {
  spec green = @request.green
  spec limits = @request.limits
  claim result.at == at
  claim is_judged_right(result, green, limits)
  claim if is_spot(green, at) { result.is_usable() == suits(green, limits, at) }

  Spot {
    at,
    is_near_edge: not @request.green.outline.is_clear_of(at, @request.limits.edge),
    is_unsurveyed: not @terrain.covers(at, @request.limits.slope_radius),
    is_steep: @terrain.is_too_steep(at, @request.limits.slope_radius),
  }
}

// Every spot inside the outline, from the least y to the greatest, and then by x.
pub fn Site.spots(self) -> List<Spot> {
  spec green = @request.green
  spec limits = @request.limits
  claim every spot in result {
    is_spot(green, spot.at) and is_judged_right(spot, green, limits)
  }

  claim every spot in result { spot.is_usable() == suits(green, limits, spot.at) }
  claim every point: Point {
    if is_spot(green, point) {
      any spot in result { spot.at == point }
    }
  }

  points_inside(@request.green).map(at => @inspect(at))
}

pub spec fn faults_among(cup: Cup, request: Request, cups: [Cup]) -> Faults {
  Request { green, limits, .. } = request
  Faults {
    recovery: not avoids_other_cups(cup, cups, limits),
    slope: not is_gentle(green.survey, cup.at, limits.slope_radius, limits.max_slope),
    unsurveyed: not is_surveyed(green.survey, cup.at, limits.slope_radius),
    edge: not (encloses(green.outline, cup.at) and keeps_clear(green.outline, cup.at, limits.edge)),
  }
}

// Judges a cup that's saved, or might be left in play, at its exact position. `cups` has the
// green's saved ones, and the planned ones that count against it.
pub fn Site.rules_broken(self, cup: Cup, cups: [Cup]) -> List<Rule> {
  claim as_faults(result) == faults_among(cup, @request, cups)

  ground = @inspect(cup.at)
  Rule.all.filter(rule => match rule {
    :recovery => not is_far_from_other_cups(cup, cups, @request.limits)
    :slope => ground.is_steep
    :unsurveyed => ground.is_unsurveyed
    :edge => ground.is_near_edge or not @request.green.outline.contains(cup.at)
  })
}
