fn at(seconds: Int) -> Moment { Moment.from_seconds(seconds) }

test "a file may be half saved for 30 s after a change, unless it was closed since" {
  expect may_be_saving(at(100), none, at(129)) and not may_be_saving(at(100), none, at(130))
  expect may_be_saving(at(100), at(99), at(101)) and not may_be_saving(at(100), at(100), at(101))
}

test "a clock that's put back neither holds a file up for long, nor makes an old close count" {
  expect not may_be_saving(at(3600), none, at(100))
  expect may_be_saving(at(100), at(3600), at(101))
}
