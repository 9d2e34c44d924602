fn extreme(rarity: Int, distance: F64) -> Extremeness { Extremeness { rarity, distance } }

test "a smaller rarity is more extreme, whatever the distances are" {
  rare = extreme(1, -5.0)
  common = extreme(2, 5.0)
  expect rare.is_at_least(common) and not common.is_at_least(rare)
  expect more_extreme(rare, common) == rare and more_extreme(common, rare) == rare
}

test "between equal rarities, the larger distance is more extreme" {
  far = extreme(3, 1.0)
  near = extreme(3, each(0.5, 0.0, -2.0))
  expect far.is_at_least(near) and not near.is_at_least(far) and near.is_at_least(near)
  expect more_extreme(far, near) == far and more_extreme(near, far) == far
}

test "distances are tied within one part in 10^10, and no further" {
  distance = each(2.5, -2.5, 1e-9)
  expect extreme(1, distance - 0.99e-10 * distance.abs()).is_at_least(extreme(1, distance))
  expect not extreme(1, distance - 1.01e-10 * distance.abs()).is_at_least(extreme(1, distance))
}
