// Replaces several files together, while people may be saving them too.
//
// Each new version is first written as a draft beside its file. The two then trade places in one
// step, so whatever was replaced can be looked at, and traded back if it's a save that we hadn't
// seen. What a draft holds also shows how far a change got before a crash.
import file_details
import io
import json { Json }

// `was` is none for a new file, and is never the same as `now`.
pub data Write { path: Text, was: List<u8>?, now: List<u8> }
pub Write is Json

pub type Outcome =
  | done
  | undone  // Someone saved one of the files first, so they're all as people left them.
  | denied(path: Text)  // We may not replace this file, so they're all as people left them too.
  | torn  // One was saved before it was replaced and another after, so neither way is open.

const draft_prefix = ".twoshapes-draft-"

// A draft that's beside its file is on the same disk, and gets that folder's group.
pub fn draft_of(write: Write, index: Int) -> Text { "{folder_of(write.path)}{draft_prefix}{index}" }

// Returns "decks/" for "decks/a.hosts", and "" for "a.csv".
pub fn folder_of(path: Str) -> Str { path[..(path.find_last('/') else -1) + 1] }

pub fn read_if_there(folder: io.Folder, path: Str) -> List<u8>? {
  folder.read(path) catch io.Error { reason: :missing, .. } { none }
}

// Writes the drafts. The caller has to save `writes` before it calls `finish_or_undo`. A new file
// in the same folder as `model` gets the access that it has.
pub fn stage(folder: io.Folder, writes: [Write], model: Text? = none) {
  for index, write in writes {
    parent = folder_of(write.path).trim_suffix("/")
    if not parent.is_empty() { folder.make_folders(parent) }
    draft = draft_of(write, index)
    if write.was is none
        and model is some(path)
        and folder_of(path) == folder_of(write.path)
        and stage_like(folder, path, write.now, draft) {
      continue
    }

    folder.stage(write.path, write.now, at: draft)
  }
}

// Writes a draft with the model's permissions and group, and under root its owner. Returns false,
// and leaves no draft, if the group can't be given, since the permissions were meant for that one.
fn stage_like(folder: io.Folder, model: Str, bytes: [u8], draft: Str) -> Bool {
  folder.stage(model, bytes, at: draft)
  group = file_details.metadata_in(folder, draft)?.group
  if group == file_details.metadata_in(folder, model)?.group { return true }
  folder.remove(draft)
  false
}

// Finishes the staged change if it can, or else undoes it. After a crash or a failure, call it
// again with the same writes. If it `ends_with_record`, making that last write commits to the rest.
pub fn finish_or_undo(
  folder: io.Folder,
  writes: [Write],
  ends_with_record: Bool = false,
) -> Outcome {
  is_committed = ends_with_record
    and writes.last() is some(last)
    and read_if_there(folder, draft_of(last, writes.size - 1)) == last.was
  reached = finish(folder, writes, is_committed)
  outcome = if reached is :done or undo(folder, writes) { reached } else { Outcome.torn }

  // An earlier run may have been killed between a trade and its sync.
  for parent in Set.of(writes.map(write => copy folder_of(write.path).trim_suffix("/"))) {
    folder.sync(parent) catch io.Error { reason: :missing, .. } {}
  }

  outcome
}

// Goes as far as it can. Any outcome but `done` only holds once the change has been undone.
fn finish(folder: io.Folder, writes: [Write], is_committed: Bool) -> Outcome {
  for index, write in writes {
    draft = draft_of(write, index)
    held = read_if_there(folder, draft)
    if held == write.was { continue }
    if held != write.now {
      if is_committed { continue }  // What was written to the replaced file will be rescued.
      return :undone
    }

    is_traded = trade_if(
      folder, write.path, draft, write.was,
    ) catch io.Error { reason: :denied, .. } {
      return :denied(write.path)
    }

    if not is_traded { return :undone }
  }

  :done
}

// Returns whether every file could be put back.
fn undo(folder: io.Folder, writes: [Write]) -> Bool {
  var is_whole = true
  for index, write in reverse writes {
    draft = draft_of(write, index)
    if read_if_there(folder, draft) == write.now { continue }

    // Without its draft, an old file can't be put back.
    is_lost = write.was is not none and not folder.exists(draft)
    if is_lost or not trade_if(folder, write.path, draft, write.now) { is_whole = false }
  }

  is_whole
}

// Trades a file for its draft if the file holds `expected`, and returns whether it did.
fn trade_if(folder: io.Folder, path: Str, draft: Str, expected: List<u8>?) -> Bool {
  if read_if_there(folder, path) != expected or not trade(folder, path, draft) { return false }

  // A save may have begun since that look.
  if folder.is_open_for_writing(draft) != true and read_if_there(folder, draft) == expected {
    return true
  }

  _ = trade(folder, path, draft)
  false
}

// Either name may be missing. Returns false if someone is saving the file just now.
fn trade(folder: io.Folder, path: Str, draft: Str) -> Bool {
  {
    if not folder.exists(path) {
      folder.rename_new(draft, path)
    } else if not folder.exists(draft) {
      folder.rename_new(path, draft)
    } else if not folder.swap(draft, path) {
      fail folder.error(path, :unsupported)
    }
  } catch io.Error { reason: :busy | :exists | :missing, .. } {
    return false
  }

  true
}

// After a torn change, returns the paths of the files that it replaced and couldn't put back.
pub fn still_replaced(folder: io.Folder, writes: [Write]) -> Set<Text> {
  var paths = Set<Text>()
  for index, write in writes {
    if read_if_there(folder, draft_of(write, index)) != write.now
        and read_if_there(folder, write.path) != write.was {
      paths.add(write.path)
    }
  }

  paths
}

// After a torn change, copies each version that it replaced to the new folder `into`, with its
// file's permissions.
pub fn rescue(folder: io.Folder, writes: [Write], into: Str) {
  for index, write in writes {
    held = read_if_there(folder, draft_of(write, index))
    if held == write.now { continue }
    replaced = (held else write.was) else continue
    folder.make_folders("{into}/{folder_of(write.path)}".trim_suffix("/"))
    folder.stage(write.path, replaced, at: "{into}/{write.path}")
  }
}

// Removes the drafts in a subfolder, or in "". No change may be pending.
pub fn remove_drafts(folder: io.Folder, subfolder: Str) {
  names = folder.list_names(subfolder) catch io.Error { reason: :missing, .. } { return }
  for name in names {
    if name.starts_with(draft_prefix) {
      folder.remove(if subfolder.is_empty() { name } else { "{subfolder}/{name}" })
    }
  }
}
