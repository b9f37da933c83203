// The spots on a green where a cup might go, and the rules about the ground that each one breaks.
import ./approach { Approach }
import ./geometry { Coordinate, Distance, Point }
import ./outline { Outline, encloses, inside_is_in_the_box, keeps_clear }
import ./survey { PositiveDistance, Slope, Survey, is_gentle, is_surveyed }

// Spots are 10 cm apart, which is about a cup's width, and as fine as a tape is read on a green.
pub const spot_step = 100

pub data Green { outline: Outline, survey: Survey, approach: Approach? = none }

// What the greenkeeper asks of each cup on the planned days: new, saved or left in play.
pub data Limits {
  max_slope: Slope,
  slope_radius: PositiveDistance,
  edge: Distance,
  recovery_distance: Distance,
  recovery_days: Size,
}

pub data Spot { at: Point, is_near_edge: Bool, is_unsurveyed: Bool, is_steep: Bool }

pub fn Spot.is_usable(self) -> Bool { not (@is_near_edge or @is_unsurveyed or @is_steep) }

pub spec fn is_spot(green: Green, point: Point) -> Bool {
  point.x % 100 == 0 and point.y % 100 == 0 and encloses(green.outline, point)
}

// Whether a point, which needn't be a spot, meets all the rules about the ground.
pub spec fn is_good_ground(green: Green, limits: Limits, point: Point) -> Bool {
  encloses(green.outline, point)
    and keeps_clear(green.outline, point, limits.edge)
    and is_surveyed(green.survey, point, limits.slope_radius)
    and is_gentle(green.survey, point, limits.slope_radius, limits.max_slope)
}

// Whether a cup may go at the point, if no other hole is in the way.
pub spec fn suits(green: Green, limits: Limits, point: Point) -> Bool {
  is_spot(green, point) and is_good_ground(green, limits, point)
}

// Whether the spot says just which rules about the ground it breaks.
pub spec fn is_judged_right(spot: Spot, green: Green, limits: Limits) -> Bool {
  spot.is_near_edge == not keeps_clear(green.outline, spot.at, limits.edge)
    and spot.is_unsurveyed == not is_surveyed(green.survey, spot.at, limits.slope_radius)
    and spot.is_steep == not is_gentle(green.survey, spot.at, limits.slope_radius, limits.max_slope)
}

// Every spot, from the least y to the greatest, and then by x.
pub fn points_inside(green: Green) -> List<Point> {
  claim every point: Point { result.has(point) == is_spot(green, point) }

  low = green.outline.low
  high = green.outline.high
  prove every point: Point {
    if encloses(green.outline, point) { low.x < point.x < high.x and low.y < point.y < high.y }
  } by {
    inside_is_in_the_box(green.outline, point)
  }

  var points = List<Point>()
  for row in low.y.ceil_div(spot_step)..high.y.floor_div(spot_step) + 1 {
    for column in low.x.ceil_div(spot_step)..high.x.floor_div(spot_step) + 1 {
      invariant every point: Point {
        points.has(point)
          == (is_spot(green, point)
            and (point.y < row * 100 or (point.y == row * 100 and point.x < column * 100)))
      }

      at = Point { x: column * spot_step, y: row * spot_step }
      if green.outline.contains(at) { points.push(at) }
    }
  }

  points
}
