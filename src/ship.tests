import random
import system { FakeDisk }
import ./rehearsal
import ./stories

with Fs, Disk, FileInfo, FileControl = FakeDisk.new()

fn at(seconds: Int) -> Moment { Moment.from_seconds(seconds) }

test "a file may be half saved for 30 s after a change, unless it was closed since" {
  expect may_be_saving(at(100), none, at(129)) and not may_be_saving(at(100), none, at(130))
  expect may_be_saving(at(100), at(99), at(101)) and not may_be_saving(at(100), at(100), at(101))
}

test "a clock that's put back neither holds a file up for long, nor makes an old close count" {
  expect not may_be_saving(at(3600), none, at(100))
  expect may_be_saving(at(100), at(3600), at(101))
}

test "a pass over files that nobody has touched leaves the review list as it was" (seed: u32) {
  folder = io.Folder.open_or_create("ship")
  folder.make_folders(decks.folder_name)
  var rng = random.new(Int(seed)), edited = rehearsal.Ship.sample()
  var copies: List<Files> = [edited.files]
  real = Ship { folder }
  for step in 0..24 {
    stories.edit_at_random(edit edited, edit rng, "note-{step}")
    _ = stories.maybe_save_old_copy(edit edited, edit rng, copies, one_in: 6)
    if rng.below(3) > 0 { continue }

    on_disk = real.read_files()
    for path, bytes in edited.files {
      if on_disk.get(path) != bytes { real.folder.save(path, bytes) }
    }

    first = real.sync(Map())
    edited.files = real.read_files()
    copies.push(edited.files)
    expect not first.is_stopped and review.text(real.sync(Map()).items) == review.text(first.items)
  }
}
