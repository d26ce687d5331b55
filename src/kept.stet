// Rescues stored files that would otherwise be destroyed, by moving them to .modpack/kept: a pack's
// file that has been edited, a backup that an update has superseded, and any file, the game's or a
// pack's, that an undone switch can't put back.
import io
import ./digest { Digest }
import ./game_path
import ./state { Discarded, Move, Superseded }
import ./store { Slot }
import ./warning { warn }

pub const folder: Text = "{game_path.own_folder}/kept"

// This leaves room for a number in the 255 bytes that a name may have.
const max_name_bytes = 200

// Rescues a file that an undone switch can't put back.
pub fn rescue_displaced(game: io.Folder, move: Move) {
  subject = "{move.path} has changed since the interruption, so its earlier version is"
  keep_file(game, move.slot, move.path, subject)
}

// `path` is what the player knows the file as, and `subject` begins the warning that they get.
fn keep_file(game: io.Folder, slot: Slot, path: Str, subject: Str) {
  name = game_path.name(path).last_bytes(max_name_bytes)
  game.make_folders(folder)
  number = free_number(tried => game.exists("{folder}/{tried}-{name}"))
  new_place = "{folder}/{number}-{name}"
  game.rename_new(store.path_of(slot), new_place)
  warn("{subject} kept as {game.name_of(new_place)}")
}

// An earlier run may have stopped between keeping a file and syncing its new name. The folder is
// the player's, though, so it stops no command if they've locked it or put a link in its place.
pub fn sync(game: io.Folder) {
  if game.stat(folder)?.kind != :folder { return }
  game.sync(folder) catch io.Error { reason: :denied, .. } {}
}

// Returns the next number after a run of taken ones. Thousands of files can share a name, so it
// doubles and then halves, and doesn't try each.
fn free_number(is_taken: fn(Int) -> Bool fails io.Error) -> Int {
  var taken = 0, free = 1
  while is_taken(free) {
    taken = free
    free *= 2
  }

  while free - taken > 1 {
    middle = taken + (free - taken) / 2
    if is_taken(middle) { taken = middle } else { free = middle }
  }

  free
}

// Rescues each stored file that no longer has the digest that it was installed with.
pub fn rescue_edited(game: io.Folder, discarded: [Discarded]) {
  for file in discarded {
    installed = file.installed_digest else continue
    if holds_other_than(game, file.slot, installed) {
      keep_file(game, file.slot, file.path, "{file.path} had been changed, so it's")
    }
  }
}

// Rescues each backup that an update has superseded, unless the update's file has the same bytes.
pub fn rescue_superseded(game: io.Folder, backups: [Superseded]) {
  claim never uses files except [files.read, io.Folder.make_folders, io.Folder.rename_new]

  for backup in backups {
    if holds_other_than(game, backup.slot, backup.update_digest) {
      keep_file(game, backup.slot, backup.path, "the old backup of {backup.path} is")
    }
  }
}

// It's false only if the slot is empty, or has been read and has that digest.
fn holds_other_than(game: io.Folder, slot: Slot, spare: Digest?) -> Bool {
  if not store.has(game, slot) { return false }
  if spare is none { return true }
  found = digest.of_file(game, store.path_of(slot)) catch io.Error { reason: :denied, .. } { none }
  found != spare
}
