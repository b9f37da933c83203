// Greens and limits that several modules' tests use.
import ./geometry { Point }
import ./outline { Outline }
import ./spots { Green, Limits }
import ./survey { Height, Survey }

pub fn at(x: Int, y: Int) -> Point { Point { x, y } }

// A square green of `size` metres from (0, 0), with a height for each metre out to 1 m beyond it.
pub fn square_green(size: Size, height: fn(Int, Int) -> Height?) -> Green {
  far = size * 1000
  heights = List.filled_by(size + 3, y => List.filled_by(size + 3, x => height(x - 1, y - 1)))
  Green {
    outline: Outline([at(0, 0), at(far, 0), at(far, far), at(0, far)]),
    survey: Survey { origin: at(-1000, -1000), spacing: 1000, heights },
  }
}

pub fn level_green(size: Size) -> Green { square_green(size, (_, _) => 0) }

pub const usual = Limits {
  max_slope: 300,
  slope_radius: 1000,
  edge: 2000,
  recovery_distance: 1500,
  recovery_days: 7,
}
