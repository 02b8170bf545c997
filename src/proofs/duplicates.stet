// Why `merge_all` holds back no more than it has to, and the same devices each time.
part of duplicates

// Whether the address is reserved, or would be on two devices if all were merged in full.
spec fn is_taken(devices: [Versions], reserved: [Text], address: Str) -> Bool {
  reserved.has(address) or any i in 0..devices.size {
    any j in 0..i {
      is_used(devices[i].merged(), address) and is_used(devices[j].merged(), address)
    }
  }
}

// Whether `set` has the taken addresses and all that those hold up, and no others.
spec fn is_contested(set: Set<Text>, devices: [Versions], reserved: [Text]) -> Bool {
  (every address: Text {
    if is_taken(devices, reserved, address) { set.has(address) }
  })
    and (every i in 0..devices.size {
      if transfer_in(devices[i]) is some(transfer)
          and transfer.replaced is some(replaced)
          and set.has(transfer.address) {
        set.has(replaced)
      }
    })
    and every list: List<Text> {
      if covers(list, devices, reserved, set) {
        every address in set { list.has(address) }
      }
    }
}

// Whether `list` has every taken address, and the old address of each device that waits for one
// that's both in it and in `among`.
spec fn covers(list: [Text], devices: [Versions], reserved: [Text], among: Set<Text>) -> Bool {
  (every address: Text {
    if is_taken(devices, reserved, address) { list.has(address) }
  })
    and every i in 0..devices.size {
      if transfer_in(devices[i]) is some(transfer)
          and transfer.replaced is some(replaced)
          and among.has(transfer.address)
          and list.has(transfer.address) {
        list.has(replaced)
      }
    }
}

// Whether the address is a start, or is next after one that has been reached.
spec fn is_led_to(address: Str, starts: [Text], next: Links, reached: Set<Text>) -> Bool {
  starts.has(address)
    or any source, targets in next { reached.has(source) and targets.has(address) }
}

// Whether `list` has the starts, and all that's next after one that's both in it and in `among`.
spec fn is_closed(list: [Text], starts: [Text], next: Links, among: Set<Text>) -> Bool {
  (every start in starts { list.has(start) }) and every source, targets in next {
    if among.has(source) and list.has(source) {
      every target in targets { list.has(target) }
    }
  }
}

// Only `auto` and the reserved addresses can be contested then, and none of those is copied.
proof fn none_waits_without_a_duplicate(devices: [Versions], reserved: [Text], set: Set<Text>) {
  require is_contested(set, devices, reserved)
  claim if has_no_duplicate(devices, reserved) {
    every i in 0..devices.size {
      if transfer_in(devices[i]) is some(transfer) { not set.has(transfer.address) }
    }
  }

  if has_no_duplicate(devices, reserved) {
    is_auto_off_lines = every before in devices { not has_address(before.in_decks, device.auto) }
    list =
      set.keys().filter(each => reserved.has(each) or (is_auto_off_lines and each == device.auto))
    prove every i in 0..devices.size {
      if transfer_in(devices[i]) is some(transfer) { not list.has(transfer.address) }
    }

    prove covers(list, devices, reserved, set)
    prove every address in set { list.has(address) }
  }
}

// A device that's held back still wants just what it did.
proof fn waits_for_the_same(before: Versions, contested: Set<Text>) {
  claim merge_avoiding(before, contested).merged() == before.merged()
  claim if transfer_in(before) is some(transfer) and contested.has(transfer.address) {
    transfer_in(merge_avoiding(before, contested)) == transfer
  }
}

proof fn keeps_waiting(before: Versions, first: Set<Text>, second: Set<Text>) {
  require every address in first { second.has(address) }
  claim merge_avoiding(merge_avoiding(before, first), second) == merge_avoiding(before, first)
}

// The addresses that were contested in one merge are contested in the next.
proof fn stays_contested(
  devices: [Versions],
  once: [Versions],
  reserved: [Text],
  first: Set<Text>,
  second: Set<Text>,
) {
  require is_contested(first, devices, reserved), is_contested(second, once, reserved)
  require once.size == devices.size
  require every i in 0..devices.size { once[i] == merge_avoiding(devices[i], first) }
  claim every address in first { second.has(address) }

  list = second.keys()
  prove every address: Text { list.has(address) == second.has(address) }
  prove every i in 0..devices.size { once[i].merged() == devices[i].merged() } by {
    waits_for_the_same(devices[i], first)
  }

  prove every i in 0..devices.size {
    if transfer_in(devices[i]) is some(transfer)
        and transfer.replaced is some(replaced)
        and first.has(transfer.address)
        and list.has(transfer.address) {
      list.has(replaced)
    }
  } by {
    waits_for_the_same(devices[i], first)
  }
}
