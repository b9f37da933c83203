part of terrain

// In a row, the squares only get nearer on the way to the point's own column.
proof fn nearer_column_is_near(
  survey: Survey,
  far: Int,
  nearer: Int,
  row: Int,
  point: Point,
  radius: Int,
) {
  spec offset = point.x - survey.origin.x
  claim if is_near(survey, far, row, point, radius)
      and is_between(far, nearer, offset.floor_div(survey.spacing)) {
    is_near(survey, nearer, row, point, radius)
  }

  if is_between(far, nearer, offset.floor_div(survey.spacing)) {
    square_grows(
      gap_to_strip(offset, nearer, survey.spacing),
      gap_to_strip(offset, far, survey.spacing),
    )
  }
}
