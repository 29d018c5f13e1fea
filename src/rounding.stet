// Rounds the lots' areas to whole square feet, so that they add up to the parent's.

// Measured areas are counted in parts of a square foot.
pub const parts_per_foot = 10_000

// The largest is more than any outline can enclose.
pub type Parts = Int where 0 <= it <= 10_000_000_000_000 * parts_per_foot

pub fn to_parts(square_feet: F64) -> Parts {
  parts = (square_feet * F64(parts_per_foot)).round().to_int() else panic("an area is finite")
  Parts(parts)
}

pub spec fn is_within_a_foot(whole: Int, measured: Int) -> Bool {
  -parts_per_foot < whole * parts_per_foot - measured < parts_per_foot
}

pub fn nearest_foot(measured: Parts) -> Size {
  claim -parts_per_foot <= 2 * (result * parts_per_foot - measured) <= parts_per_foot

  (measured + parts_per_foot / 2) / parts_per_foot
}

// Rounds each area down, and gives the square feet that are left over to the areas that lost the
// most. So a lot that measures a whole number, such as one that was set to a target, keeps it.
pub fn apportion(total: Size, areas: [Parts]) -> List<Size> {
  // This is tested on every call, so that rounding can't hide land that has gone missing.
  require -parts_per_foot < total * parts_per_foot - areas.sum() < parts_per_foot
  claim result.size == areas.size and result.sum() == total
  claim every index in 0..areas.size { is_within_a_foot(result[index], areas[index]) }

  var shares = List<Size>(), left_over: Int = total
  for index, area in areas {
    invariant shares.size == index and shares.sum() + left_over == total
    invariant shares.sum() * parts_per_foot <= areas[..index].sum()
    invariant every at in 0..index { is_within_a_foot(shares[at], areas[at]) }

    shares.push(area / parts_per_foot)
    left_over -= area / parts_per_foot
  }

  while left_over > 0 {
    invariant shares.size == areas.size and shares.sum() + left_over == total and left_over >= 0

    index = most_short(shares, areas)

    // While a foot is left over, some share is below its area, so it stays within a foot of it.
    proof covers_all_or_one_is_short(shares, areas)
    shares[index] += 1
    left_over -= 1
  }

  shares
}

spec fn shortfall(share: Int, area: Int) -> Int { area - share * parts_per_foot }

// The position of the share that's furthest below its area. The earliest wins a tie.
fn most_short(shares: [Size], areas: [Parts]) -> Size {
  require shares.size == areas.size and areas.size > 0
  claim result < areas.size
  claim every at in 0..areas.size {
    shortfall(shares[at], areas[at]) <= shortfall(shares[result], areas[result])
  }

  var best: Size = 0
  for index in 0..areas.size {
    if areas[index] - shares[index] * parts_per_foot > areas[best] - shares[best] * parts_per_foot {
      best = index
    }
  }

  best
}

proof fn covers_all_or_one_is_short(shares: [Size], areas: [Parts]) {
  require shares.size == areas.size
  claim shares.sum() * parts_per_foot >= areas.sum()
    or any at in 0..areas.size { shortfall(shares[at], areas[at]) > 0 }

  if areas.size > 0 {
    covers_all_or_one_is_short(shares[..shares.size - 1], areas[..areas.size - 1])
  }
}

test "thirds add up, though each would round down" {
  expect apportion(100, [333_333, 333_333, 333_334]) == [33, 33, 34]
}

test "halves add up, though each would round up" {
  expect apportion(21, [105_000, 105_000]) == [11, 10]
}

test "a lot of whole square feet keeps its area, and no lot is passed over" (others: List<u32>) {
  areas: List<Parts> = [43_560 * parts_per_foot] + others.map(area => Parts(area))
  shares = apportion(nearest_foot(areas.sum()), areas)
  expect shares[0] == 43_560
  for up in 0..areas.size {
    for down in 0..areas.size {
      if shares[up] * parts_per_foot > areas[up] and shares[down] * parts_per_foot < areas[down] {
        expect areas[up] % parts_per_foot >= areas[down] % parts_per_foot
      }
    }
  }
}
