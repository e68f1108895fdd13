// The middle of some measurements. Unlike a mean, it isn't moved by a fumble.

pub fn median(values: [Int]) -> Int {
  require not values.is_empty()
  claim values.has(result)

  values.sorted()[values.size / 2]
}

pub spec fn is_shifted(values: [Int], shifted: [Int], extra: Int) -> Bool {
  shifted.size == values.size and every i in 0..values.size { shifted[i] == values[i] + extra }
}

pub proof fn median_shifts(values: [Int], shifted: [Int], extra: Int) {
  require values.size > 0 and is_shifted(values, shifted, extra)
  claim median(shifted) == median(values) + extra

  sorting_shifts(values, shifted, extra)
}

// Shifting and then sorting gives the same list as sorting and then shifting.
pub proof fn sorting_shifts(values: [Int], shifted: [Int], extra: Int) {
  require is_shifted(values, shifted, extra)
  claim is_shifted(values.sorted(), shifted.sorted(), extra)

  permutation_sorted(shifted.sorted(), values.sorted().map(value => value + extra), (a, b) => a < b)
}

pub proof fn majority_wins(values: [Int], least: Int, most: Int) {
  require 2 * values.count(value => least <= value <= most) > values.size, values.size <= 1 << 48
  claim least <= median(values) <= most

  (sorted, middle) = (values.sorted(), values.size / 2)
  prove 2 * sorted.count(value => least <= value <= most) > values.size

  // If the middle value were out of range, so would be the whole half beyond it.
  cut = if sorted[middle] < least { middle + 1 } else { middle }
  prove sorted == sorted[..cut] + sorted[cut..]
}
