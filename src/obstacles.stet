// Works out which rules are responsible when no spot qualifies.
//
// Nearly every rule is broken somewhere on a green, so listing all that are would say little. A set
// of rules is responsible if some spot breaks just those, and no spot breaks only a part of them.
// If a whole green is too steep, that names the slope and not the edge.
import ./geometry { Distance }
import ./recovery { Cup, is_far_from }
import ./spots { Spot }

part proofs/obstacles

pub type Rule = recovery | slope | unsurveyed | edge

// `spot_count` spots break all of these rules and no other.
pub data Obstacle { rules: List<Rule>, spot_count: Int }

// A set of rules, as the claims speak of it.
pub spec data Faults { recovery: Bool, slope: Bool, unsurveyed: Bool, edge: Bool }

pub spec fn is_part_of(part: Faults, whole: Faults) -> Bool {
  (whole.recovery or not part.recovery)
    and (whole.slope or not part.slope)
    and (whole.unsurveyed or not part.unsurveyed)
    and (whole.edge or not part.edge)
}

pub spec fn is_less_than(part: Faults, whole: Faults) -> Bool {
  is_part_of(part, whole) and part != whole
}

pub spec fn as_faults(rules: [Rule]) -> Faults {
  Faults {
    recovery: rules.has(:recovery),
    slope: rules.has(:slope),
    unsurveyed: rules.has(:unsurveyed),
    edge: rules.has(:edge),
  }
}

pub spec fn faults_of(spot: Spot, holes: [Cup], distance: Distance) -> Faults {
  Faults {
    recovery: not is_far_from(spot.at, holes, distance),
    slope: spot.is_steep,
    unsurveyed: spot.is_unsurveyed,
    edge: spot.is_near_edge,
  }
}

// Whether each obstacle is all that stops one of the spots, no smaller part of it is, and every
// spot is stopped by one of them.
pub spec fn explain(
  obstacles: [Obstacle],
  spots: [Spot],
  holes: [Cup],
  distance: Distance,
) -> Bool {
  opaque
  each_stops_a_spot = every obstacle in obstacles {
    any spot in spots {
      faults_of(spot, holes, distance) == as_faults(obstacle.rules)
    }
  }

  each_stops_a_spot and every spot in spots {
    faults = faults_of(spot, holes, distance)
    (any obstacle in obstacles { is_part_of(as_faults(obstacle.rules), faults) })
      and every obstacle in obstacles { not is_less_than(faults, as_faults(obstacle.rules)) }
  }
}

// A set of rules, with a bit for each.
type RuleSet = Int where 0 <= it < 16

fn Rule.bit(self) -> RuleSet { 1 << Int(self) }

fn rules_in(set: RuleSet) -> List<Rule> {
  claim as_faults(result) == faults_in(set)

  Rule.all.filter(rule => (set & rule.bit()) != 0)
}

fn rule_set_of(spot: Spot, holes: [Cup], distance: Distance) -> RuleSet {
  claim faults_in(result) == faults_of(spot, holes, distance)

  var broken = 0
  if not is_far_from(spot.at, holes, distance) { broken += Rule.recovery.bit() }
  if spot.is_steep { broken += Rule.slope.bit() }
  if spot.is_unsurveyed { broken += Rule.unsurveyed.bit() }
  if spot.is_near_edge { broken += Rule.edge.bit() }
  broken
}

// None of the spots may qualify. The result is empty only if there are no spots at all.
pub fn obstacles_to(spots: [Spot], holes: [Cup], distance: Distance) -> List<Obstacle> {
  claim every obstacle in result {
    obstacle.spot_count
      == spots.count(spot => faults_of(spot, holes, distance) == as_faults(obstacle.rules))
  }

  // Easing an obstacle's rules would free a spot, easing only some of them wouldn't, and no spot is
  // left unexplained.
  claim explain(result, spots, holes, distance)

  counts = count_by_rules(spots, holes, distance)
  if counts[0] > 0 { panic("a spot qualifies") }

  least_sets(counts).sorted_by(obstacle => obstacle.rules.size)
}

fn count_by_rules(spots: [Spot], holes: [Cup], distance: Distance) -> [Int; 16] {
  claim every set in 0..16 {
    result[set] == spots.count(spot => faults_of(spot, holes, distance) == faults_in(set))
  }

  claim every spot in spots {
    any set in 0..16 {
      result[set] > 0 and faults_in(set) == faults_of(spot, holes, distance)
    }
  }

  var counts = [0; 16]
  for index, spot in spots {
    invariant every set in 0..16 {
      counts[set]
        == spots[..index].count(earlier => faults_of(earlier, holes, distance) == faults_in(set))
    }

    counts[rule_set_of(spot, holes, distance)] += 1
  }

  counts
}

fn least_sets(counts: [Int; 16]) -> List<Obstacle> {
  claim every obstacle in result { is_least(obstacle, counts) }
  claim every set in 0..16 {
    if counts[set] > 0 { is_covered(faults_in(set), result) }
  }

  var found = List<Obstacle>()
  for set, spot_count in counts {
    // A set's parts come before it, so one that's passed over is already covered.
    invariant every earlier in 0..set {
      if counts[earlier] > 0 { is_covered(faults_in(earlier), found) }
    }

    if spot_count > 0 and not has_smaller_part(set, counts) {
      found.push(Obstacle { rules: rules_in(set), spot_count })
    }
  }

  found
}

fn has_smaller_part(set: RuleSet, counts: [Int; 16]) -> Bool {
  claim result == any part in 0..16 {
    counts[part] > 0 and is_less_than(faults_in(part), faults_in(set))
  }

  for part in 0..set {
    if (part & set) == part and counts[part] > 0 { return true }
  }

  false
}
