test "a name is a host name, in any case" {
  expect parse_name("Radar-1.fwd") == "radar-1.fwd"
  expect parse_name("a".repeat(253)) is not none
  expect parse_name("a".repeat(254)) is none
  expect parse_name(each("", "radar 1", "-a", "=a", "a#b", "10.0.0.1", "rådar")) is none
}

test "a deck's name is safe to use as a file's" {
  expect parse_deck("A Deck") == "a deck" and parse_deck("2") == "2"
  expect parse_deck(each("", "..", "../a", "a/b", ".a", "a ", "a\n")) is none
  expect parse_deck("a".repeat(250)) is none
}

test "an address has one spelling" {
  expect parse_address("FD00:0:0:0:0:0:0:01") == "fd00::1"
  expect parse_address("::ffff:10.0.0.1") == "10.0.0.1"
  expect parse_address(each("", "10.0.0", "10.0.0.256", "10.0.0.01", "127.0.0.1", "::1")) is none
}
