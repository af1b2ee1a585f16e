// Why each kind of region gets its family: how the fits compare, allowing for rounding.
part of scoring

// The range of a fit, for a region that's measurable.
spec fn is_usual(fit: F64) -> Bool { 0.0 <= fit <= 2e6 }

spec fn is_clearly_less(fit: F64, other: F64) -> Bool {
  0.0 <= fit < other and fit <= 0.99999999998 * other
}

proof fn compare_fits(extent: Extent) {
  spec (azimuthal, conic, line) = (azimuthal_fit(extent), conic_fit(extent), parallel_fit(extent))
  spec (normal, transverse) = (normal_fit(extent), transverse_fit(extent))
  claim if kinds.is_measurable(extent) {
    is_usual(azimuthal) and azimuthal >= 1e-3 and is_usual(line) and is_usual(transverse)
  }

  claim if kinds.is_measurable(extent) { 0.0 <= conic <= line }
  claim if kinds.is_measurable(extent) { 1e-3 <= normal <= line }
  claim if kinds.is_round(extent) { line <= azimuthal and transverse <= azimuthal }
  claim if kinds.is_stretched_east_to_west(extent) {
    is_clearly_less(azimuthal, line) and transverse <= line
  }

  claim if kinds.is_measurable(extent) and kinds.is_at_middle_latitudes(extent.bounds) {
    conic == line
  }

  claim if kinds.is_measurable(extent) and kinds.is_along_equator(extent.bounds) {
    normal == line and is_clearly_less(conic, line)
  }

  claim if kinds.is_measurable(extent) and kinds.is_on_both_sides(extent.bounds) {
    line <= 3.01 * normal
  }

  claim if kinds.touches_pole(extent) { conic == 0.0 or is_clearly_less(conic, normal) }
}
