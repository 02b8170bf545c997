import system { FakeDisk }

with Fs, Disk, FileInfo, FileControl = FakeDisk.new()

fn one_write() -> List<Write> { [Write { path: "a", was: "old".bytes, now: "new".bytes }] }

fn finished() -> io.Folder {
  folder = io.Folder.open_or_create("top")
  folder.save("a", "old")
  journal.stage(folder, one_write())
  expect journal.finish_or_undo(folder, one_write()) == :done
  folder
}

test "a replaced file that's closed and unchanged isn't kept" {
  folder = finished()
  keep(folder, one_write())
  expect not folder.exists(folder_name)
}

test "a save that reached the file just after it was replaced is rescued" {
  folder = finished()
  folder.save(".twoshapes-draft-0", "saved")
  keep(folder, one_write())
  look_over(folder, "", "rescued")
  [copies] = folder.list_names("rescued") else panic("there's one")
  expect folder.read_text("rescued/{copies}/a") == "saved"
}

test "a kept file isn't rescued if nobody writes to it, and goes once it's closed" {
  folder = finished()
  file = folder.open_to_write(".twoshapes-draft-0")
  keep(folder, one_write())
  expect journal.finish_or_undo(folder, one_write()) == :done
  look_over(folder, "", "rescued")
  expect folder.exists(folder_name)

  file.close()
  look_over(folder, "", "rescued")
  expect not folder.exists(folder_name) and not folder.exists("rescued")
}
