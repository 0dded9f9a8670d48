fn ends(text: Str) -> Text { Range.parse(text)?.text() else "refused" }

test "a range is a network, two ends or one address" {
  expect ends("192.0.2.0/24") == "192.0.2.0-192.0.2.255"
  expect ends("192.0.2.9-192.0.2.10") == "192.0.2.9-192.0.2.10"
  expect ends("192.0.2.7") == "192.0.2.7-192.0.2.7"
  expect ends("2001:DB8::/32") == "2001:db8::-2001:db8:ffff:ffff:ffff:ffff:ffff:ffff"
  expect ends("::ffff:192.0.2.0/120") == "192.0.2.0-192.0.2.255"
}

test "a range that may be a slip is refused" {
  expect ends(
    each(
      "",
      "192.0.2.1/24",
      "192.0.2.10-192.0.2.9",
      "192.0.2.1-",
      "192.0.2.1-2001:db8::",
      "192.0.02.1",
    )
  ) == "refused"
}

test "addresses keep their numeric order" (a: addr.Addr, b: addr.Addr) {
  expect Address(a).to_addr() == a.unmapped()
  expect (Address(a) < Address(b)) == a.unmapped().is_before(b.unmapped())
}
