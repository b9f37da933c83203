// Greens and limits that several modules' tests use.
import ./approach { Approach }
import ./geometry { Point }
import ./outline { Outline }
import ./request { Request }
import ./site { Site }
import ./spots { Green, Limits, Spot }
import ./survey { Height, Survey }

pub fn at(x: Int, y: Int) -> Point { Point { x, y } }

// A square green of `size` metres from (0, 0), with a height for each metre out to 1 m beyond it.
pub fn square_green(size: Size, height: fn(Int, Int) -> Height?) -> Green {
  far = size * 1000
  heights = List.filled_by(size + 3, y => List.filled_by(size + 3, x => height(x - 1, y - 1)))
  Green {
    outline: Outline([at(0, 0), at(far, 0), at(far, far), at(0, far)]),
    survey: Survey { origin: at(-1000, -1000), spacing: 1000, heights },
  }
}

pub fn level_green(size: Size) -> Green { square_green(size, (_, _) => 0) }

pub const usual = Limits {
  max_slope: 300,
  slope_radius: 1000,
  edge: 2000,
  recovery_distance: 1500,
  recovery_days: 7,
}

pub fn spots_of(green: Green, limits: Limits) -> List<Spot> {
  request = Request { green, limits, saved: [], first: 0, last: 0 }
  Site(request).spots()
}

pub fn metres(millimetres: Int) -> Text { "{F64(millimetres) / 1000.0}" }

// What a green's file says for this outline and survey.
pub fn green_text(corners: [Point], survey: Survey, approach: Approach? = none) -> Text {
  var text = "outline\n"
  for corner in corners { text.add("{metres(corner.x)} {metres(corner.y)}\n") }
  if approach is some(way) { text.add("approach {metres(way.x)} {metres(way.y)}\n") }
  text.add("origin {metres(survey.origin.x)} {metres(survey.origin.y)}\n")
  text.add("spacing {metres(survey.spacing)}\n")
  text.add("heights {survey.heights[0].size} {survey.heights.size}\n")
  for row in survey.heights {
    words = row.map(height => height.map(known => (F64(known) / 10_000.0).to_fixed(4)) else "?")
    text.add("{words.join(" ")}\n")
  }

  text
}
