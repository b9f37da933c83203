// Cuts a green into a front, a middle and a back, and says which of them is due on each day.
import time { DayNumber }
import ./approach { Approach, Offset }
import ./geometry { Point }
import ./outline { Outline }

pub type Third = front | middle | back

// How far ahead a green's frontmost and backmost points are.
pub data Extent { approach: Approach, front: Offset, back: Offset }

// Sides are straight, so those points are corners.
pub spec fn extent_of(outline: Outline, approach: Approach) -> Extent {
  levels = outline.sides.map(side => approach.ahead(side.start))
  Extent { approach, front: levels.min() else 0, back: levels.max() else 0 }
}

pub fn Extent.new(outline: Outline, approach: Approach) -> Extent {
  claim result == extent_of(outline, approach)
  claim every side in outline.sides { result.front <= approach.ahead(side.start) <= result.back }
  claim any side in outline.sides { approach.ahead(side.start) == result.front }
  claim any side in outline.sides { approach.ahead(side.start) == result.back }

  levels = outline.sides.map(side => approach.ahead(side.start))
  (some(front), some(back)) = (levels.min(), levels.max()) else panic("an outline has corners")
  Extent { approach, front, back }
}

pub fn Extent.third_at(self, point: Point) -> Third {
  // A point is in an end third if it's over twice as far from the other end.
  spec level = @approach.ahead(point)
  claim if @front <= @back {
    (result == :front) == (@back - level > 2 * (level - @front))
      and (result == :back) == (level - @front > 2 * (@back - level))
  }

  depth = @back - @front
  from_front = @approach.ahead(point) - @front
  if 3 * from_front < depth { :front } else if 3 * from_front > 2 * depth { :back } else { :middle }
}

// A green's part in the rotation. `place` is how many greens are listed before it.
pub data Rotation { approach: Approach, place: Size }

// On 1 January 2027, the first green is due front.
const cycle_start = 20_819

pub fn Rotation.due_on(self, day: DayNumber) -> Third {
  Third.all[(day - cycle_start + @place).floor_mod(3)]
}

// The first green starts at the front. Each is one third on from the green before it, and from
// where it was itself the day before.
pub proof fn thirds_take_turns(
  rotation: Rotation,
  day: DayNumber,
  other: Rotation,
  then: DayNumber,
) {
  claim if rotation.place == 0 and day == 20_819 { rotation.due_on(day) == :front }
  claim if (other.place - rotation.place) + (then - day) == 1 {
    other.due_on(then) == match rotation.due_on(day) {
      :front => Third.middle
      :middle => Third.back
      :back => Third.front
    }
  }
}
