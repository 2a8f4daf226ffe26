import ./helpers { DrawnBands, bands_from, two_bands }

test "a price at a limit is in the lower band, and a cent more pays the next rate on all of it" {
  tax = two_bands(1, 500_000, 1.425, :whole_price)
  expect tax.at(0) == 0 and tax.at(500_000) == 5000
  expect tax.at(500_000.01) == 7125 and tax.at(501_000) == 7139.25
}

test "each slice pays its own rate, whether the rates rise or fall" {
  tax = two_bands(1, 500_000, 1.425, :slice)
  expect tax.at(400_000) == 4000 and tax.at(500_000) == 5000 and tax.at(501_000) == 5014.25
  expect two_bands(7, 100_000, 2.5, :slice).at(510_000) == 17_250
}

test "slices are added up before they're rounded, and half a cent goes up" {
  expect two_bands(0.5, 100_001, 1.5, :slice).at(500_000) == 6499.99
  expect two_bands(0.5, 100_001, 1.5, :slice).at(100_001) == 500.01
  expect two_bands(0.4, 1, 0.4, :slice).at(2) == 0.01
}

test "the highest rate on the highest price takes just that price" {
  limit: Limit = each(0.01, 999_999_999.99)
  expect two_bands(100, limit, 100, each(Reach.all)).at(max_amount) == max_amount
}

test "a charge matches going through the price a cent at a time" (drawn: DrawnBands) {
  bands = bands_from(drawn, unit: 0.07)
  rates = bands.lower.map(band => band.rate) + [bands.top_rate]
  var by_slices = 0
  for cents in 1..=500 {
    rate = rates[bands.lower.count(band => band.limit.units < cents)].units
    by_slices += rate
    exact = if bands.reach == :slice { by_slices } else { cents * rate }
    expect bands.at(Usd.units(cents)).units == (2 * exact + 1_000_000) / 2_000_000
  }
}
