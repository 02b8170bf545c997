const radar = Device { name: "radar", address: "10.0.0.1", deck: "bridge" }

test "any file is written back as it was read" (bytes: List<u8>, has_mark: Bool) {
  file = concat([if has_mark { byte_order_mark } else { "" }, bytes])
  expect Hosts.parse(file).bytes() == file
}

test "an added line ends as the others do" {
  var hosts = Hosts.parse("\u{feff}# a\r\n# b")
  hosts.append(new_line(radar))
  expect hosts.bytes().utf8() == "\u{feff}# a\r\n# b\r\n10.0.0.1        radar\r\n"
}

test "a line lists a device by its address and its first name" {
  expect read_device(each("10.0.0.1 radar", " 10.0.0.1\tRadar x-band#a b"), "bridge") == radar
}

test "comments and the lines that every hosts file has aren't devices" {
  line = each("", " # 10.0.0.1 radar", "127.0.0.1 localhost", "ff02::1 ip6-allnodes")
  expect read_device(line, "bridge") is none
}

test "a mistyped line is a problem" {
  line =
    each("10.0.0.1", "10.0.0.1radar", "radar 10.0.0.1", "10.0.0.1 a 10.0.0.2 b", "# a\r10.0.0.1 b")
  expect read_device(line, "bridge") fails Problem { .. }
}

test "a change keeps the spacing, the aliases and any comment" (space: u8, comment: List<u8>) {
  gap: List<u8> = if space.is_space() { [space] } else { [' ', '\t'] }
  line = concat([gap, "10.0.0.1", gap, "RADAR x-band#", comment])
  expect changed(line, radar, Device { ..radar, address: "::2" })
    == concat([gap, "::2", gap, "RADAR x-band#", comment])
  expect changed(line, radar, Device { ..radar, name: "sonar" })
    == concat([gap, "10.0.0.1", gap, "sonar x-band#", comment])
}
