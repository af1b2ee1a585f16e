// Why each kind of region gets its family: how the fits compare, allowing for rounding.
part of scoring

// The range of a fit, for a region that's measurable. That strays at least 1e-6° each way, so none
// of its fits is over 1.6e6.
spec fn is_usual(fit: F64) -> Bool { 0.0 <= fit <= 2e6 }

// The others are divided by the best fit, so that has to be well clear of 0. Any measurable region
// has an azimuthal fit of 1.6 / 181 or more, and a normal one of 2 / 180 / 6 or more, and 1e-3 is a
// round number below both.
spec fn can_be_best(fit: F64) -> Bool { is_usual(fit) and fit >= 1e-3 }

spec fn are_usual(azimuthal: F64, conic: F64, cylindrical: F64) -> Bool {
  is_usual(azimuthal)
    and is_usual(conic)
    and is_usual(cylindrical)
    and (can_be_best(azimuthal) or can_be_best(conic) or can_be_best(cylindrical))
}

// A region that the equator runs through has its middle within 45° of it, which is three times the
// equatorial limit, so its normal cylinder keeps a third of its fit. The extra 0.01 allows for
// rounding, and 100 / 3.01 is still over 33.
spec fn is_at_least_a_third(fit: F64, other: F64) -> Bool { other <= 3.01 * fit }

// It falls short by twice the hair that `percentage` adds, so it isn't rounded up to a tie.
spec fn is_clearly_less(fit: F64, other: F64) -> Bool {
  0.0 <= fit < other and fit <= 0.99999999998 * other
}

proof fn compare_fits(extent: Extent) {
  spec (azimuthal, conic, line) = (azimuthal_fit(extent), conic_fit(extent), parallel_fit(extent))
  spec (normal, transverse) = (normal_fit(extent), transverse_fit(extent))
  claim if kinds.is_measurable(extent) {
    can_be_best(azimuthal) and is_usual(line) and is_usual(transverse)
  }

  claim if kinds.is_measurable(extent) { 0.0 <= conic <= line }
  claim if kinds.is_measurable(extent) { can_be_best(normal) and normal <= line }
  claim if kinds.is_round(extent) { line <= azimuthal and transverse <= azimuthal }
  claim if kinds.is_stretched_east_to_west(extent) {
    is_clearly_less(azimuthal, line) and transverse <= line
  }

  claim if kinds.is_measurable(extent) and kinds.is_at_middle_latitudes(extent.bounds) {
    conic == line
  }

  claim if kinds.is_measurable(extent) and kinds.is_along_equator(extent.bounds) {
    normal == line and is_clearly_less(conic, line)
  }

  claim if kinds.is_measurable(extent) and kinds.is_on_both_sides(extent.bounds) {
    is_at_least_a_third(normal, line)
  }

  claim if kinds.touches_pole(extent) { conic == 0.0 or is_clearly_less(conic, normal) }
}
