// Merges many devices at once, and holds back any address that would end up on two of them.
part proofs/duplicates

import ./device { Device, Field }
import ./merge { Versions }

// Returns what becomes of each device. `reserved` has the addresses of all other devices.
pub fn merge_all(devices: [Versions], reserved: [Text]) -> List<Versions> {
  claim result.size == devices.size

  // An address that's written to either side belongs to no other device, on either side.
  claim every i in 0..devices.size {
    every address: Text {
      if is_written(devices[i], result[i], address) {
        not reserved.has(address)
          and every j in 0..devices.size { j == i or not is_used(result[j], address) }
      }
    }
  }

  // Holding an address back undoes nobody's edit.
  claim every i in 0..devices.size { merge.keeps_all(devices[i], result[i]) }
  claim every i in 0..devices.size { merge.keeps_auto_off_lines(devices[i], result[i]) }

  // Each device is merged in full, unless the address that it needs is still another's afterward.
  claim every i in 0..devices.size {
    result[i] == devices[i].merged() or any address: Text {
      is_written(devices[i], devices[i].merged(), address)
        and (reserved.has(address)
          or any j in 0..devices.size { j != i and is_used(result[j], address) })
    }
  }

  // Devices don't wait for each other in a circle, so they can trade addresses.
  claim if has_no_duplicate(devices, reserved) {
    every i in 0..devices.size { result[i] == devices[i].merged() }
  }

  // A device that's already on both sides gets its name and its deck even if its address waits.
  claim every i in 0..devices.size {
    if devices[i].in_table is not none and devices[i].in_decks is not none {
      differs_only_in_address(result[i].in_table, devices[i].merged().in_table)
        and differs_only_in_address(result[i].in_decks, devices[i].merged().in_decks)
    }
  }

  contested = find_contested(devices, reserved)
  proof none_waits_without_a_duplicate(devices, reserved, contested)
  devices.map(before => merge_avoiding(before, contested))
}

// Once changes have been carried across nothing more changes, and what's held back stays so.
pub proof fn merging_all_again_changes_nothing(devices: [Versions], reserved: [Text]) {
  claim merge_all(merge_all(devices, reserved), reserved) == merge_all(devices, reserved)

  if merge_all(devices, reserved) returns once
      and find_contested(devices, reserved) returns first
      and find_contested(once, reserved) returns second {
    stays_contested(devices, once, reserved, first, second)
    prove every i in 0..devices.size { merge_avoiding(once[i], second) == once[i] } by {
      keeps_waiting(devices[i], first, second)
    }
  }
}

// Whether each address would be one device's alone if all were merged in full. Any number of rows
// may say `auto`, so long as no line does.
spec fn has_no_duplicate(devices: [Versions], reserved: [Text]) -> Bool {
  is_auto_off_lines = every before in devices { not has_address(before.in_decks, device.auto) }
  every i in 0..devices.size {
    every address: Text {
      if is_used(devices[i].merged(), address)
          and not (address == device.auto and is_auto_off_lines) {
        not reserved.has(address)
          and every j in 0..devices.size { j == i or not is_used(devices[j].merged(), address) }
      }
    }
  }
}

pub spec fn differs_only_in_address(one: Device?, other: Device?) -> Bool {
  one?.name == other?.name and one?.deck == other?.deck
}

spec fn has_address(version: Device?, address: Str) -> Bool {
  version is some(device) and device.address == address
}

pub spec fn is_used(versions: Versions, address: Str) -> Bool {
  has_address(versions.in_table, address) or has_address(versions.in_decks, address)
}

pub spec fn is_written(before: Versions, after: Versions, address: Str) -> Bool {
  (has_address(after.in_table, address) and not has_address(before.in_table, address))
    or (has_address(after.in_decks, address) and not has_address(before.in_decks, address))
}

// An address that a merge copies to the other side, and the one that it replaces there.
data Transfer { address: Text, replaced: Text? }

fn transfer_in(before: Versions) -> Transfer? {
  after = before.merged()
  transfer_to(before.in_table, after.in_table) else transfer_to(before.in_decks, after.in_decks)
}

fn transfer_to(before: Device?, after: Device?) -> Transfer? {
  address = (try after).address
  if before?.address == address { none } else { Transfer { address, replaced: before?.address } }
}

fn merge_avoiding(before: Versions, contested: Set<Text>) -> Versions {
  after = before.merged()
  transfer = transfer_in(before) else return after
  if not contested.has(transfer.address) { return after }

  // A new device waits altogether. Any other still gets its name and its deck.
  if transfer.replaced is none { return before }
  Versions {
    ..after,
    agreed: with_address_of(before.agreed, after.agreed),
    in_table: with_address_of(before.in_table, after.in_table),
    in_decks: with_address_of(before.in_decks, after.in_decks),
  }
}

fn with_address_of(before: Device?, after: Device?) -> Device? {
  Device { ..(try after), address: (try before).address }
}

// Returns the addresses that mustn't be copied. A device that's held back keeps its old address,
// so that one isn't free for another device after all, and so on down the chain.
fn find_contested(devices: [Versions], reserved: [Text]) -> Set<Text> {
  claim is_contested(result, devices, reserved)
  claim every address in result {
    is_taken(devices, reserved, address) or any i in 0..devices.size {
      transfer_in(devices[i]) is some(transfer)
        and transfer.replaced == address
        and result.has(transfer.address)
    }
  }

  reachable(
    reserved + shared_addresses(devices.map(before => before.merged())),
    replacements(devices),
  )
}

fn shared_addresses(devices: [Versions]) -> List<Text> {
  claim every i in 0..devices.size {
    every j in 0..i {
      every address: Text {
        if is_used(devices[i], address) and is_used(devices[j], address) { result.has(address) }
      }
    }
  }

  claim every address in result {
    any i in 0..devices.size {
      any j in 0..i {
        is_used(devices[i], address) and is_used(devices[j], address)
      }
    }
  }

  var seen = Set<Text>(), repeated = List<Text>()
  for at, versions in devices {
    invariant every address in seen {
      any j in 0..at { is_used(devices[j], address) }
    }

    if versions.in_table is some(row) and seen.has(row.address) { repeated.push(row.address) }
    if versions.in_decks is some(line) and seen.has(line.address) { repeated.push(line.address) }
    if versions.in_table is some(row) { seen.add(row.address) }
    if versions.in_decks is some(line) { seen.add(line.address) }
  }

  repeated
}

type Links = Map<Text, List<Text>>

// Returns the addresses that each copied address would replace.
fn replacements(devices: [Versions]) -> Links {
  claim every before in devices {
    if transfer_in(before) is some(transfer) and transfer.replaced is some(replaced) {
      result.get(transfer.address) is some(all) and all.has(replaced)
    }
  }

  claim every address, all in result {
    every replaced in all {
      any i in 0..devices.size {
        transfer_in(devices[i]) is some(transfer)
          and transfer.address == address
          and transfer.replaced == replaced
      }
    }
  }

  var by_address = Links()
  for before in devices {
    if transfer_in(before) is some(transfer) and transfer.replaced is some(replaced) {
      by_address.get_or_insert(transfer.address, []).push(replaced)
    }
  }

  by_address
}

fn reachable(starts: [Text], next: Links) -> Set<Text> {
  claim every start in starts { result.has(start) }
  claim every source, targets in next {
    if result.has(source) {
      every target in targets { result.has(target) }
    }
  }

  claim every address in result { is_led_to(address, starts, next, result) }
  claim every list: List<Text> {
    if is_closed(list, starts, next, result) {
      every address in result { list.has(address) }
    }
  }

  var reached = Set<Text>(), pending = copy starts
  while pending.pop() is some(address) {
    invariant every each in reached { is_led_to(each, starts, next, reached) }
    invariant every each in pending { is_led_to(each, starts, next, reached) }
    invariant every list: List<Text> {
      if is_closed(list, starts, next, reached) {
        (every each in reached { list.has(each) }) and every each in pending { list.has(each) }
      }
    }

    invariant every start in starts { reached.has(start) or pending.has(start) }
    invariant every source, targets in next {
      if reached.has(source) {
        every target in targets { reached.has(target) or pending.has(target) }
      }
    }

    if reached.has(address) { continue }
    reached.add(address)
    if next.get(address) is some(targets) { pending.extend(targets) }
  }

  reached
}
