// The store holds every file that isn't in the game right now: downloads, backups and the files of
// earlier packs. It's inside the game's folder, so that a file moves in or out by one rename.
import io
import ./digest { Digest }
import ./game_path

pub const folder: Text = "{game_path.own_folder}/store"

// A file's name in the store. Each run makes its own, and none is ever used for a second file.
pub type Slot = Text

// A file in the store, and its digest.
pub data Content { slot: Slot, digest: Digest }

// Names the slot for a file that a switch takes out of the game. Every other slot is a download's.
pub fn slot_from_game(run: Int, number: Int) -> Slot { "{run}-out-{number}" }

pub fn is_from_game(slot: Slot) -> Bool {
  (run, some(number)) = slot.cut_text("-out-") else return false
  run.to_u64() is not none and number.to_u64() is not none
}

pub fn path_of(slot: Slot) -> Text { "{folder}/{slot}" }

pub fn has(game: io.Folder, slot: Slot) -> Bool { game.stat(path_of(slot)) is not none }

pub fn slots(game: io.Folder) -> List<Slot> {
  if game.exists(folder) { game.list_names(folder) } else { [] }
}

// The removal isn't durable until the store's folder is synced.
pub fn remove(game: io.Folder, slot: Slot) { game.remove(path_of(slot), durable: false) }

// Stores the pieces that `fill` passes on. They aren't durable until the journal syncs them.
pub fn write<E>(
  game: io.Folder,
  slot: Slot,
  fill: fn(fn([u8]) fails io.Error) fails E | io.Error,
) -> Content {
  file = game.create_new(path_of(slot), none)
  var hasher = digest.Hasher.new()
  fill(piece => {
    file.add(piece)
    hasher.add(piece)
  })

  file.close()
  Content { slot, digest: hasher.finish() }
}

expect is_from_game(slot_from_game(each(1, 1_000_000), each(0, 1_000_000)))
expect not is_from_game(each("1-0-0", "1-0-0-patched", "._1-out-0", "1-out-0 (copy)"))
