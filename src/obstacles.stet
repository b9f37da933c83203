// Works out which rules are responsible when no spot qualifies.
//
// Nearly every rule is broken somewhere on a green, so listing all that are would say little. A set
// of rules is responsible if some spot breaks just those, and no spot breaks only a part of them.
// If a whole green is too steep, that names the slope and not the edge.
import ./geometry { Distance }
import ./recovery { Cup, is_far_from }
import ./spots { Spot }

pub type Rule = recovery | slope | unsurveyed | edge

// `spot_count` spots break all of these rules and no other.
pub data Obstacle { rules: List<Rule>, spot_count: Int }

// A set of rules, with a bit for each.
type RuleSet = Int where 0 <= it < 16

fn Rule.bit(self) -> RuleSet { 1 << Int(self) }

fn rules_broken(spot: Spot, holes: [Cup], distance: Distance) -> RuleSet {
  var broken = 0
  if not is_far_from(spot.at, holes, distance) { broken += Rule.recovery.bit() }
  if spot.is_steep { broken += Rule.slope.bit() }
  if spot.is_unsurveyed { broken += Rule.unsurveyed.bit() }
  if spot.is_near_edge { broken += Rule.edge.bit() }
  broken
}

// None of the spots may qualify. The result is empty only if there are no spots at all.
pub fn obstacles_to(spots: [Spot], holes: [Cup], distance: Distance) -> List<Obstacle> {
  var counts = [0; 16]
  for spot in spots { counts[rules_broken(spot, holes, distance)] += 1 }
  if counts[0] > 0 { panic("a spot qualifies") }

  var found = List<Obstacle>()
  for set, spot_count in counts {
    if spot_count == 0 or has_smaller_part(set, counts) { continue }
    found.push(Obstacle { rules: Rule.all.filter(rule => (set & rule.bit()) != 0), spot_count })
  }

  found.sorted_by(obstacle => obstacle.rules.size)
}

fn has_smaller_part(set: RuleSet, counts: [Int; 16]) -> Bool {
  for part in 0..set {
    if (part & set) == part and counts[part] > 0 { return true }
  }

  false
}
