// Compares whole plans with a slow model, which calls none of the planner's rules. It checks the
// choice by wear, which isn't proved, and that the terms in the claims mean what they should.
import random
import ./approach { Approach }
import ./geometry { Point }
import ./obstacles { Obstacle, Rule }
import ./outline { Outline }
import ./planner { plan }
import ./recovery { Cup }
import ./request { Request }
import ./samples { at }
import ./site { Site }
import ./spots { Green, Limits }
import ./survey { Height, Survey }
import ./thirds { Rotation }

// A star-shaped green about (0, 0). Its numbers are coarse, so that spots often sit on a limit.
pub data World {
  corners: List<Point>,
  survey: Survey,
  limits: Limits,
  cups: List<Cup>,
  approach: Approach,
}

const directions = [(1, 0), (1, 1), (0, 1), (-1, 1), (-1, 0), (-1, -1), (0, -1), (1, -1)]

pub fn world_from(seed: u64) -> World {
  var rng = random.new(seed), corners = List<Point>()
  for (x, y) in directions {
    reach = 200 + 50 * rng.below(12)
    corners.push(at(x * reach, y * reach))
  }

  heights: List<List<Height?>> = List.filled_by(7, _ => List.filled_by(7, _ => {
    if rng.below(25) == 0 { none } else { 25 * rng.below(4) }
  }))

  limits = Limits {
    max_slope: 100 * (1 + rng.below(5)),
    slope_radius: 50 * (1 + rng.below(5)),
    edge: 50 * rng.below(7),
    recovery_distance: 100 * rng.below(8),
    recovery_days: rng.below(5),
  }

  cups = List.filled_by(rng.below(5), _ => Cup {
    day: rng.below(20) - 10,
    at: at(100 * rng.below(13) - 600, 100 * rng.below(13) - 600),
  })

  // Half are played along a spoke, so that spots often sit on a dividing line.
  (x, y) = directions[rng.below(8)]
  length = [1, 1000, 999_000][rng.below(3)]
  askew = if rng.below(2) == 0 { 0 } else { rng.below(1001) }
  approach = Approach { x: x * length - y * askew, y: y * length + x * askew }

  survey = Survey { origin: at(-700, -800), spacing: 250, heights }
  World { corners, survey, limits, cups, approach }
}

fn area(a: Point, b: Point, c: Point) -> Int {
  a.x * (b.y - c.y) + b.x * (c.y - a.y) + c.x * (a.y - b.y)
}

fn apart(a: Point, b: Point) -> F64 { F64((a.x - b.x).pow(2) + (a.y - b.y).pow(2)).sqrt() }

// Floats round, so a value that's on a limit mustn't count as under it.
fn is_under(value: F64, limit: F64) -> Bool { value < limit - 1e-9 }

fn World.sides(self) -> List<(Point, Point)> {
  List.filled_by(8, index => (@corners[index], @corners[(index + 1) % 8]))
}

pub fn World.holds(self, spot: Point) -> Bool {
  middle = at(0, 0)
  @sides().any(
    ((a, b)) => area(middle, a, spot) >= 0 and area(b, middle, spot) >= 0 and area(a, b, spot) > 0
  )
}

fn distance_to_side(spot: Point, a: Point, b: Point) -> F64 {
  (to_a, to_b, length) = (apart(spot, a), apart(spot, b), apart(a, b))
  is_beside = (to_a * to_a - to_b * to_b).abs() < length * length
  if is_beside { F64(area(a, b, spot).abs()) / length } else { min(to_a, to_b) }
}

// The steepest of a square's four corners, in hundredths of a percent.
fn World.slope_of(self, column: Int, row: Int) -> F64? {
  if not (0 <= column < 6 and 0 <= row < 6) { return none }

  var steepest = 0.0
  for (x, y) in [(0, 0), (0, 1), (1, 0), (1, 1)] {
    here = try @survey.heights[row + y][column + x]
    beside = try @survey.heights[row + y][column + 1 - x]
    behind = try @survey.heights[row + 1 - y][column + x]
    metres = apart(at(beside, behind), at(here, here)) / 10_000.0
    steepest = max(steepest, metres / 0.25 * 10_000.0)
  }

  steepest
}

pub fn World.slopes_near(self, spot: Point) -> List<F64?> {
  var slopes = List<F64?>()
  for row in -2..8 {
    for column in -2..8 {
      (west, south) = (-700 + 250 * column, -800 + 250 * row)
      nearest = at(spot.x.clamp(west, west + 250), spot.y.clamp(south, south + 250))
      if is_under(apart(spot, nearest), F64(@limits.slope_radius)) {
        slopes.push(@slope_of(column, row))
      }
    }
  }

  slopes
}

fn World.ground_rules_broken(self, spot: Point) -> List<Rule> {
  slopes = @slopes_near(spot)
  var broken = List<Rule>()
  if slopes.any(slope => slope is some(known) and is_under(F64(@limits.max_slope), known)) {
    broken.push(:slope)
  }

  if slopes.any(slope => slope is none) { broken.push(:unsurveyed) }
  if @sides().any(((a, b)) => is_under(distance_to_side(spot, a, b), F64(@limits.edge))) {
    broken.push(:edge)
  }

  broken
}

fn World.is_recovering(self, spot: Point, day: Int) -> Bool {
  @cups.any(
    cup => cup.day - @limits.recovery_days <= day <= cup.day + @limits.recovery_days
      and is_under(apart(spot, cup.at), F64(@limits.recovery_distance))
  )
}

// Two rows at one position are one cup if it has as many different dates as they span.
fn World.is_one_cup(self, a: Cup, b: Cup) -> Bool {
  (first, last) = (min(a.day, b.day), max(a.day, b.day))
  between = @cups.filter(cup => cup.at == a.at and first <= cup.day <= last)
  a.at == b.at and Set.of(between.map(cup => cup.day)).size == last - first + 1
}

pub fn World.rules_broken_by(self, saved: Cup) -> List<Rule> {
  var broken = @ground_rules_broken(saved.at)
  if not @holds(saved.at) { broken.push_unique(:edge) }

  others = World { ..self, cups: @cups.filter(cup => not @is_one_cup(saved, cup)) }
  if others.is_recovering(saved.at, saved.day) { broken.insert(0, :recovery) }
  broken
}

// Walks back a day at a time through a new cup's recovery days. On each, the cups in play are those
// of the last date that had any.
pub fn World.latest_too_near_if_stayed(self, new: Cup) -> Int? {
  for day in reverse new.day - @limits.recovery_days..new.day {
    last = try @cups.filter(cup => cup.day <= day).map(cup => Int(cup.day)).max()
    in_play = @cups.filter(cup => cup.day == last)
    if in_play.any(cup => is_under(apart(new.at, cup.at), F64(@limits.recovery_distance))) {
      return last
    }
  }

  none
}

// Every plan here starts on day 0.
fn World.wear(self, spot: Point, day: Int) -> F64 {
  var total = 0.0
  for cup in @cups.filter(cup => -365 <= cup.day < day) {
    metres = apart(spot, cup.at) / 1000.0
    total += F64.pow(2.0, F64(cup.day - day) / 30.0) / (1.0 + metres * metres).powi(2)
  }

  total
}

// How many millimetres a point is beyond the middle, in the direction of play.
fn World.level(self, point: Point) -> F64 {
  angle = F64(@approach.y).atan2(F64(@approach.x))
  F64(point.x) * angle.cos() + F64(point.y) * angle.sin()
}

fn World.from_front(self, point: Point) -> F64 {
  var farthest = 0.0
  for corner in @corners { farthest = max(farthest, @level(point) - @level(corner)) }
  farthest
}

fn World.depth(self) -> F64 {
  @corners.map(corner => @from_front(corner)).max_by(level => level) else 0.0
}

pub fn World.third_of(self, point: Point) -> Str {
  (from_front, share) = (@from_front(point), @depth() / 3.0)
  if is_under(from_front, share) { return "front" }
  if is_under(2.0 * share, from_front) { "back" } else { "middle" }
}

// How many millimetres to the golfer's right of the cup the line through it meets the outline.
fn World.meetings(self, cup: Point) -> List<F64> {
  angle = F64(@approach.y).atan2(F64(@approach.x))
  var found = List<F64>()
  for (a, b) in @sides() {
    (to_a, to_b) = (@level(a) - @level(cup), @level(b) - @level(cup))
    is_on_line = not is_under(0.0, to_a.abs())
    if not is_on_line and to_a * to_b >= 0.0 { continue }

    share = if is_on_line { 0.0 } else { to_a / (to_a - to_b) }
    x = F64(a.x - cup.x) + share * F64(b.x - a.x)
    y = F64(a.y - cup.y) + share * F64(b.y - a.y)
    found.push(x * angle.sin() - y * angle.cos())
  }

  found
}

// A cup's third, depth, front and side. `show` is given each distance in centimetres.
pub fn World.measurements(self, cup: Point, show: fn(Int) -> Text) -> Text {
  meetings = @meetings(cup).sorted_by(offset => offset)
  (left, right) = (-meetings[0], meetings[meetings.size - 1])
  distances = [@depth(), @from_front(cup), min(left, right)].map(millimetres => {
    show(((millimetres + 5.0 + 1e-9) / 10.0).to_int() else panic("a distance is a number"))
  })

  "{@third_of(cup)} {distances.join(" ")} {if is_under(right, left) { "R" } else { "L" }}"
}

// Walks the rotation from its first green on 1 January 2027. Each step back is two steps on.
pub fn due_third(place: Int, days_into_2027: Int) -> Str {
  steps = place + if days_into_2027 < 0 { -2 * days_into_2027 } else { days_into_2027 }
  ["front", "middle", "back"][steps % 3]
}

pub data Verdict { spot: Point, broken: List<Rule> }

pub fn World.ground_verdicts(self) -> List<Verdict> {
  var verdicts = List<Verdict>()
  for x in -800..=800 by 100 {
    for y in -800..=800 by 100 {
      spot = at(x, y)
      if @holds(spot) {
        verdicts.push(Verdict { spot, broken: @ground_rules_broken(spot) })
      }
    }
  }

  verdicts
}

pub fn World.verdicts_on(self, ground: [Verdict], day: Int) -> List<Verdict> {
  var verdicts = copy ground
  for edit verdict in verdicts {
    if @is_recovering(verdict.spot, day) { verdict.broken.insert(0, :recovery) }
  }

  verdicts
}

pub fn open_spots(verdicts: [Verdict]) -> List<Point> {
  verdicts.filter(verdict => verdict.broken.is_empty()).map(verdict => verdict.spot)
}

// Of spots that tie, it's the one with the least y, and then the least x.
pub fn World.least_worn(self, open: [Point], day: Int) -> Point? {
  scored = open.map(spot => (spot, @wear(spot, day)))
  (_, least) = try scored.min_by(((_, wear)) => wear)
  tied = scored.filter(((_, wear)) => wear * (1.0 - 1e-12) <= least).map(((spot, _)) => spot)
  tied.min_by(spot => (spot.y, spot.x))
}

// How often each answer came up. The worlds have to be varied enough to try them all.
data Tally {
  due_cups: Int = 0,
  days_with_no_spot: Int = 0,
  blamed_for_days: List<Rule> = [],
  blamed_for_thirds: List<Rule> = [],
}

// Expects a week's plan to be the slow model's. With no rotation, the whole green is due.
fn check_plan(take world: World, rotation: Rotation?, edit tally: Tally) {
  ground = world.ground_verdicts()
  green = Green { outline: Outline(world.corners), survey: world.survey }
  request = Request { green, limits: world.limits, saved: world.cups, first: 0, last: 6, rotation }
  for entry in plan(Site(request)) {
    day = entry.day
    days_into_2027 = day - 57 * 365 - 14  // Day 0 is in 1970, and 14 leap days follow.
    third = rotation.map(turn => due_third(turn.place, days_into_2027))
    verdicts = world.verdicts_on(ground, day)
    due = verdicts.filter(verdict => third is none or third == world.third_of(verdict.spot))
    expect (entry.outcome is :already_saved) == world.cups.any(cup => cup.day == day)
    expect (entry.miss is not none) == (entry.outcome is :cut(_) and open_spots(due) == [])
    match entry.outcome {
      :already_saved => {}
      :left(_) => panic("somebody cuts every day")
      :cut(chosen) => {
        if entry.miss is some(miss) {
          expect world.least_worn(open_spots(verdicts), day) == chosen
          expect third == miss.due.name and counts_of(miss.obstacles) == least_broken(due)
          for obstacle in miss.obstacles { tally.blamed_for_thirds.extend(obstacle.rules) }
        } else {
          expect world.least_worn(open_spots(due), day) == chosen
          tally.due_cups += 1
        }

        world.cups.push(Cup { day, at: chosen })
      }
      :no_spot(obstacles) => {
        expect open_spots(verdicts).is_empty() and counts_of(obstacles) == least_broken(verdicts)
        for obstacle in obstacles { tally.blamed_for_days.extend(obstacle.rules) }
        tally.days_with_no_spot += 1
      }
    }
  }
}

test "plans agree with a slow model" {
  var tally = Tally {}
  for seed in 0..400 { check_plan(world_from(u64(seed)), none, edit tally) }

  expect tally.due_cups > 500
  for rule in Rule.all { expect tally.blamed_for_days.has(rule) }
}

test "rotated plans agree with a slow model" {
  var tally = Tally {}
  for seed in 0..400 {
    world = world_from(u64(seed))
    check_plan(world, Rotation { approach: world.approach, place: seed % 5 }, edit tally)
  }

  expect tally.due_cups > 500 and tally.days_with_no_spot > 100
  for rule in Rule.all {
    expect tally.blamed_for_thirds.count(blamed => blamed == rule) >= 20
  }
}

fn counts_of(obstacles: [Obstacle]) -> Map<List<Rule>, Int> {
  Map.of(obstacles, obstacle => (obstacle.rules, obstacle.spot_count))
}

// How many spots break each set of rules, for the sets that hold no smaller one.
pub fn least_broken(verdicts: [Verdict]) -> Map<List<Rule>, Int> {
  var counts = Map<List<Rule>, Int>()
  for verdict in verdicts { counts.increment(verdict.broken) }

  sets = counts.keys()
  counts.retain(
    (set, _) => not sets.any(other => other != set and other.all(rule => set.has(rule)))
  )
  counts
}
