import sim
import system { FakeDisk }
import ./device { Device }

with Fs, Disk, FileInfo, FileControl = FakeDisk.new()

const pump = Device { name: "pump", address: "10.0.0.3", deck: "hold" }

fn with_radar_at(address: Str) -> Memory {
  Memory { agreed: [pump, Device { name: "radar", address, deck: "bridge" }] }
}

// Leaves a change to the files a and b as a crash would, once a has been replaced.
fn half_changed(settlements: [Settlement] = []) -> io.Folder {
  folder = io.Folder.open_or_create("ship")
  writes = ["a", "b"].map(file => Write { path: file, was: "old".bytes, now: "new".bytes })
  for write in writes { folder.save(write.path, "old") }
  var state = State.recover(folder)
  journal.stage(folder, writes)
  pending = Pending { writes, memory: with_radar_at("10.0.0.2"), log: [], settlements }
  state.save(folder, State { memory: with_radar_at("10.0.0.1"), pending })
  expect journal.finish_or_undo(folder, writes[..1]) == :done
  folder
}

test "a change is remembered if it's finished, and not if it's undone" {
  folder = half_changed()
  is_undone = each(true, false)
  if is_undone { folder.save("b", "saved") }
  expect State.recover(folder).memory
    == with_radar_at(if is_undone { "10.0.0.1" } else { "10.0.0.2" })
}

test "a file that was open when it was replaced, just before a crash, is kept until it's closed" {
  folder = half_changed()
  file = folder.open_to_write(".twoshapes-draft-0")
  _ = State.recover(folder)
  file.add(" and more")
  file.close()
  for _ in 0..2 { _ = State.recover(folder) }
  [copies] = folder.list_names(rescued_folder) else panic("there's one")
  expect folder.read_text("rescued/{copies}/a") == "old and more"
  expect folder.list_names() == [folder_name, "a", "b", rescued_folder]
}

test "after a torn change, the devices that it changed are forgotten" {
  folder = half_changed()
  for file in ["a", "b"] { folder.save(file, "saved") }
  expect State.recover(folder).memory == Memory { agreed: [pump] }
  expect State.load(folder).memory == Memory { agreed: [pump] }
}

test "a change is undone if one of its files may not be replaced" {
  folder = half_changed()
  FileControl.swap_in.answer_next(:failed(:denied))
  expect State.recover(folder) fails io.Error { reason: :denied, .. }
  expect folder.read_text("a") == "old" and folder.read_text("b") == "old"
  expect State.load(folder).memory == with_radar_at("10.0.0.1")
}

const settlement = Settlement { line: "kept table", name: "radar", file: "a" }

// Settles a clash by changing the file a, which held "old" when it was read.
fn settle_in(folder: io.Folder) -> List<Settlement> {
  var state = State.recover(folder)
  plan = Plan { writes: Map.of_pairs([("a", copy "new".bytes)]), memory: Memory {}, log: [] }
  state.carry_out(folder, plan, Map.of_pairs([("a", copy "old".bytes)]), [settlement])
}

test "a settlement's line is added to whatever the record holds" {
  folder = io.Folder.open_or_create("ship")
  folder.save("a", "old")
  (earlier, kept) = each(("", ""), ("one\r\n\n", "one\r\n\n"), ("one", "one\n"))
  if not earlier.is_empty() { folder.save(record.file_name, earlier) }
  expect settle_in(folder) == [settlement]
  expect folder.read_text(record.file_name) == "{kept}kept table\n"
}

test "a settlement that's undone isn't recorded" {
  folder = io.Folder.open_or_create("ship")
  folder.save("a", "saved")
  expect settle_in(folder) == [] and not folder.exists(record.file_name)
}

test "a settlement that can't be recorded isn't made" {
  folder = io.Folder.open_or_create("ship")
  folder.save("a", "old")
  folder.make_folders(record.file_name)
  expect settle_in(folder) fails io.Error { reason: :is_folder, .. }
  _ = State.recover(folder)
  expect folder.read_text("a") == "old"
}

fn pass_with_no_edits(folder: io.Folder) {
  var state = State.recover(folder)
  _ = state.carry_out(folder, Plan { writes: Map(), memory: state.memory, log: [] }, Map())
}

test "what a torn change settled is recorded once, whatever happens to the next passes" {
  folder = half_changed(["a", "b"].map(file => Settlement { line: "in {file}", name: file, file }))
  for file in ["a", "b"] { folder.save(file, "saved") }
  simulate(() => sim.with_crashes(() => pass_with_no_edits(folder) catch _ {}))
  Disk.restart(Sim.below(9))
  for _ in 0..2 { pass_with_no_edits(io.Folder.open_to_edit("ship")) }
  expect io.read_text("ship/settled.txt") == "in a\n"
}

test "a change isn't undone once it's in the record, though a replaced file is written to" {
  folder = io.Folder.open_or_create("ship")
  folder.save("a", "old")
  var state = State.recover(folder)
  writes = [
    Write { path: "a", was: "old".bytes, now: "new".bytes },
    record.write_for(folder, [settlement]),
  ]
  journal.stage(folder, writes)
  pending = Pending { writes, memory: Memory {}, log: [], settlements: [settlement] }
  state.save(folder, State { pending })
  expect journal.finish_or_undo(folder, writes) == :done

  folder.append_lines(".twoshapes-draft-0", "late\n")
  folder.append_lines(record.file_name, "My note\n")
  pass_with_no_edits(folder)
  expect folder.read_text("a") == "new"
    and folder.read_text(record.file_name) == "kept table\nMy note\n"
  [copies] = folder.list_names(rescued_folder) else panic("there's one")
  expect folder.read_text("rescued/{copies}/a").contains("late")
}
