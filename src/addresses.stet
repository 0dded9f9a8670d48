// Network addresses and ranges of them, in a form that compares by value and not by spelling.
import addr

// Every IPv4 address comes before every IPv6 one.
pub data Address { is_v6: Bool, high: u64, low: u64 }
pub Address is Ordered

// A dual-stack website sees 192.0.2.1 as ::ffff:192.0.2.1, so those are one Address.
pub fn Address.new(address: addr.Addr) -> Address {
  match address.unmapped() {
    :v4(number) => Address { is_v6: false, high: 0, low: number }
    :v6(high, low) => Address { is_v6: true, high, low }
  }
}

pub fn Address.to_addr(self) -> addr.Addr {
  if @is_v6 { :v6(@high, @low) } else { :v4(u32(@low)) }
}

// Both ends are included.
pub data Range { first: Address, last: Address } where first <= last

// Reads a network such as 192.0.2.0/24, two ends such as 192.0.2.10-192.0.2.50, or one address.
pub fn Range.parse(text: Str) -> Range? {
  (before, after) = text.cut('-')
  if after is some(rest) { return between(try addr.parse(before), try addr.parse(rest)) }
  network = try addr.parse_net(text)
  between(network.first, network.last())
}

fn between(from: addr.Addr, to: addr.Addr) -> Range? {
  (first, last) = (Address(from), Address(to))
  if first.is_v6 == last.is_v6 and first <= last { Range { first, last } } else { none }
}

pub fn Range.text(self) -> Text { "{@first.to_addr()}-{@last.to_addr()}" }
