// Lemmas for the claims in geometry.stet.
part of geometry

proof fn dedup_keeps_joins(points: [Point]) {
  claim has_no_repeats(points.deduped())
  claim points.deduped().first() == points.first() and points.deduped().last() == points.last()
  claim joins(points.deduped()) == joins(points)

  if points.size > 0 { dedup_keeps_joins(points[..points.size - 1]) }
}

proof fn joins_without_repeats(points: [Point]) {
  require has_no_repeats(points), points.size >= 1
  claim joins(points).size == points.size - 1
  claim every i in 0..points.size - 1 {
    joins(points)[i] == Segment { from: points[i], to: points[i + 1] }
  }

  if points.size > 1 { joins_without_repeats(points[..points.size - 1]) }
}
