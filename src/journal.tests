import file_details
import system { FakeDisk }

with Fs, Disk, FileInfo, FileControl = FakeDisk.new()

fn three_writes() -> List<Write> {
  [
    Write { path: "a", was: "old a".bytes, now: "new a".bytes },
    Write { path: "sub/b", was: none, now: "new b".bytes },
    Write { path: "sub/c", was: "old c".bytes, now: "new c".bytes },
  ]
}

fn staged() -> io.Folder {
  folder = io.Folder.open_or_create("top")
  folder.make_folders("sub")
  for write in three_writes() {
    if write.was is some(was) { folder.save(write.path, was) }
  }

  stage(folder, three_writes())
  folder
}

fn contents(folder: io.Folder) -> List<Text> {
  three_writes().map(write => (read_if_there(folder, write.path) else "-".bytes).utf8_lossy())
}

test "a change replaces every file, and finishing it again does no more" {
  folder = staged()
  expect finish_or_undo(folder, three_writes()) == :done
  folder.save("a", "edited")
  expect finish_or_undo(folder, three_writes()) == :done
  expect contents(folder) == ["edited", "new b", "new c"]

  for subfolder in ["", "sub"] { remove_drafts(folder, subfolder) }
  expect folder.list_names() == ["a", "sub"] and folder.list_names("sub") == ["b", "c"]
}

test "a save to any of the files undoes the whole change" {
  folder = staged()
  index = each(0..3)
  folder.save(three_writes()[index].path, "saved")
  expect finish_or_undo(folder, three_writes()) == :undone

  var expected: List<Text> = ["old a", "-", "old c"]
  expected[index] = "saved"
  expect contents(folder) == expected
}

test "a save that was traded out just before a crash is put back" {
  folder = staged()
  folder.save("a", "saved")
  expect trade(folder, "a", ".twoshapes-draft-0")
  expect finish_or_undo(folder, three_writes()) == :undone
  expect contents(folder) == ["saved", "-", "old c"]
}

test "a change that can go neither way keeps both saves, and what it replaced" {
  folder = staged()
  expect trade(folder, "a", ".twoshapes-draft-0")
  folder.save("a", "after")
  folder.save("sub/c", "before")
  file_details.chmod("top/a", 0o640)
  expect finish_or_undo(folder, three_writes()) == :torn
  rescue(folder, three_writes(), "rescued/1")
  expect contents(folder) == ["after", "-", "before"]
  expect folder.list_names("rescued/1") == ["a"] and folder.read_text("rescued/1/a") == "old a"
  expect file_details.metadata("top/rescued/1/a", false)?.mode == 0o640
}

test "a file isn't taken away in exchange for a draft that someone has removed" {
  folder = staged()
  expect trade(folder, "a", ".twoshapes-draft-0")
  folder.remove(".twoshapes-draft-0")
  expect finish_or_undo(folder, three_writes()) == :torn
  expect contents(folder) == ["new a", "-", "old c"]
}

test "a change that's finished outlasts a power cut, though the run that made it never synced" {
  folder = staged()
  expect folder.swap(".twoshapes-draft-0", "a", durable: false)
  expect finish_or_undo(folder, three_writes()) == :done
  Disk.restart(each(0..10))
  expect contents(io.Folder.open_to_read("top")) == ["new a", "new b", "new c"]
}
