import ./tank { liter }

test "a day that a tank may be dry counts for more than days at its reserve" {
  expect Harm { dry_days: 1, low_days: 1 } > Harm { low_days: 15, shortfall: 1000 * liter }
}
