// What both sides know about a device.
import addr
import json { Json }

// Each field is in the one spelling that the functions below return, so `==` compares meanings.
pub data Device { name: Text, address: Text, deck: Text }
pub Device is Json

// A row has this for its address until it's filled in. No line does.
pub const auto = "auto"

pub fn Device.is_auto(self) -> Bool { @address == auto }

pub table Field {
  name
  address
  deck
}

pub fn Device.get(self, field: Field) -> Str {
  match field {
    :name => @name
    :address => @address
    :deck => @deck
  }
}

pub fn Device.summary(self) -> Text { "{@name} ({@address}, {@deck})" }

const max_name_bytes = 253  // This is the longest name that DNS allows.
const max_deck_bytes = 249  // With ".hosts", this is the longest name that a file can have.

// A spreadsheet would run a cell that starts with a sign, and a file that starts with a dot hides.
fn is_label(text: [u8], punctuation: [u8]) -> Bool {
  first = text.first() else return false
  (first.is_letter() or first.is_digit())
    and text.all(byte => byte.is_letter() or byte.is_digit() or punctuation.has(byte))
}

// An address in the wrong place isn't taken for a name, or for the end of one.
pub fn parse_name(text: [u8]) -> Text? {
  is_valid = is_label(text, "-_.")
    and text.size <= max_name_bytes
    and text.any(byte => byte.is_letter())
    and not ends_with_address(text)
  if is_valid { (try text.utf8()).lower_ascii() } else { none }
}

pub fn parse_deck(text: [u8]) -> Text? {
  is_valid = is_label(text, "-_. ") and text.size <= max_deck_bytes and not text.ends_with(" ")
  if is_valid { (try text.utf8()).lower_ascii() } else { none }
}

pub fn parse_address(text: [u8]) -> Text? {
  address = try addr.parse(text)
  if is_for_no_device(text) { none } else { "{address.unmapped()}" }
}

// Returns none for an IPv6 address.
pub fn ipv4_number(address: Str) -> u32? {
  if addr.parse(address) is some(:v4(number)) { number } else { none }
}

pub fn ipv4_text(number: u32) -> Text { "{addr.Addr.v4(number)}" }

const in_ipv4 = ascii_set("0123456789.")
const in_ipv6 = ascii_set("0123456789abcdefABCDEF:.")

// Returns the addresses that garbled text may be meant to have, as in "10.0.0.9/24".
pub fn addresses_within(text: [u8]) -> List<Text> {
  var found = List<Text>()
  for allowed in [in_ipv4, in_ipv6] {
    for run in text.split_where(byte => not allowed.has(byte)) {
      if parse_address(run.trim_chars(".")) is some(address) { found.push(address) }
    }
  }

  found
}

const max_address_bytes = 45  // This is the longest way to write an IPv6 address.

// An address runs on from the text before it when a separator or a line break is lost.
pub fn ends_with_address(text: [u8]) -> Bool {
  for start in max(0, text.size - max_address_bytes)..text.size {
    if addr.parse(text[start..]) is not none { return true }
  }

  false
}

// Whether this is an address such as localhost's, which any hosts file may list.
pub fn is_for_no_device(text: [u8]) -> Bool {
  address = addr.parse(text) else return false
  address.scope() is :loopback | :multicast | :unspecified
    or "{address.unmapped()}" is "255.255.255.255" | "fe00::"  // broadcasthost and ip6-localnet
}
