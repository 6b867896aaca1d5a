// How far a region may shrink and grow, in percent of its nominal area. That's the area it would
// have if the painting were only scaled up. Both ends are allowed.
pub data AreaRange { min_percent: Int, max_percent: Int }

// Every region starts at 100 percent, so no map could satisfy a range that leaves that out.
pub fn AreaRange.is_valid(self) -> Bool { 0 <= @min_percent <= 100 <= @max_percent }

pub spec fn is_within(range: AreaRange, area: Int, nominal_area: Int) -> Bool {
  nominal_area * range.min_percent <= area * 100 <= nominal_area * range.max_percent
}

pub fn AreaRange.allows(self, area: Int, nominal_area: Int) -> Bool {
  claim result == is_within(self, area, nominal_area)

  nominal = i128(nominal_area)
  nominal * @min_percent <= i128(area) * 100 <= nominal * @max_percent
}

test "a range includes its ends, and isn't rounded outward" {
  range = AreaRange { min_percent: 75, max_percent: 130 }
  area = each(0..30)
  expect range.allows(area, 16) == (12 <= area <= 20)
}

expect AreaRange { min_percent: 0, max_percent: Int.max_value() }.allows(1 << 32, 1 << 30)
