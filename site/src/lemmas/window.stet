// Lemmas on how one side of a crop follows the zoom.
part of window

// Stopping at the rounded `longest` is the same as stopping at the exact one, and rounding once.
proof fn zooms_to_nearest(
  side: WindowSide,
  zoom: Zoom,
  unzoomed: Ratio,
  longest: Ratio,
  most: Int,
) {
  require are_equal(side.unzoomed.ratio(), unzoomed)
  require longest.under > 0 and is_nearest(side.longest, longest, side.multiple, most)
  claim is_nearest(side.at(zoom), zoomed(unzoomed, zoom, longest), side.multiple, most)

  rounds_to_nearest(
    side.unzoomed.times(whole_percentage, zoom.units),
    scaled(unzoomed, 1000, zoom.units),
    side.multiple,
    side.longest,
  )
  spec exact = scaled(unzoomed, 1000, zoom.units)
  reaches_least(exact, longest, 2 * side.at(zoom) + side.multiple)
  scaling_keeps_order(side.at(zoom), side.longest, longest.under)
}

pub proof fn grows_further_out(side: WindowSide, zoom: Zoom, wider: Zoom) {
  require wider <= zoom
  claim side.at(wider) >= side.at(zoom)

  steps = side.at(zoom) / side.multiple
  if steps >= 2 {
    rounds_up_to(
      side.unzoomed.times(whole_percentage, wider.units),
      side.multiple,
      side.longest,
      steps,
    )
    mul_monotonic(wider.units, zoom.units, side.unzoomed.under * (2 * steps - 1) * side.multiple)
  }
}
