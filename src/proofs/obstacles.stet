// The terms that the claims of obstacles_to's helpers use.
part of obstacles

spec fn faults_in(set: Int) -> Faults {
  Faults { recovery: set % 2 == 1, slope: set % 4 >= 2, unsurveyed: set % 8 >= 4, edge: set >= 8 }
}

// Whether the obstacle is a set that some spots break, and that has no such set as a smaller part.
spec fn is_least(obstacle: Obstacle, counts: [Int; 16]) -> Bool {
  obstacle.spot_count > 0
    and (any set in 0..16 {
      faults_in(set) == as_faults(obstacle.rules) and counts[set] == obstacle.spot_count
    })
    and every set in 0..16 {
      not (counts[set] > 0 and is_less_than(faults_in(set), as_faults(obstacle.rules)))
    }
}

spec fn is_covered(faults: Faults, obstacles: [Obstacle]) -> Bool {
  any obstacle in obstacles { is_part_of(as_faults(obstacle.rules), faults) }
}
