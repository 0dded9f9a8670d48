import ./samples { address_of, day, holding, range_of }

// A network passes from ETH to MIT in the middle of a month.
fn holder_of(address: Str, date: Str) -> Text? {
  holdings = [
    holding("mit", range_of("192.0.2.0/24"), "2027-01-16"),
    holding("eth", range_of("192.0.2.0/24"), "2026-01-01", "2027-01-15"),
  ]

  holder(holdings, address_of(address), day(date))
}

test "an address belongs to the library that held it on the date" {
  address = each("192.0.2.0", "192.0.2.255", "::ffff:192.0.2.7")
  expect holder_of(address, "2025-12-31") is none
  expect holder_of(address, each("2026-01-01", "2027-01-15")) == "eth"
  expect holder_of(address, each("2027-01-16", "9999-12-31")) == "mit"
}

test "an address outside every range belongs to nobody" {
  expect holder_of(each("192.0.1.255", "192.0.3.0", "::c000:207"), "2027-01-15") is none
}

test "holdings overlap if they share one address on one day" {
  eth = holding("eth", range_of("192.0.2.0/24"), "2026-01-01", "2027-01-15")
  expect eth.overlaps(holding("mit", range_of("192.0.2.255-192.0.3.9"), "2027-01-15"))
  expect eth.overlaps(holding("mit", range_of("192.0.0.0/16"), "2020-01-01"))
  expect not eth.overlaps(holding("mit", range_of("192.0.2.0/24"), "2027-01-16"))
  expect not eth.overlaps(holding("mit", range_of("192.0.3.0/24"), "2026-01-01"))
}
