// Rescues files that the installer would otherwise destroy, but didn't put there itself.
import io
import system
import ./digest
import ./game_path
import ./state { Move }
import ./store

pub const folder: Text = "{game_path.own_folder}/kept"

// This leaves room for a number in the 255 bytes that a name may have.
const max_name_bytes = 200

// Moves the file that's at `location`, and that the player knows as `path`, to the kept folder.
pub fn rescue(game: io.Folder, location: Str, path: Str) {
  name = game_path.name(path).last_bytes(max_name_bytes)
  game.make_folders(folder)
  number = free_number(tried => game.exists("{folder}/{tried}-{name}"))
  new_place = "{folder}/{number}-{name}"
  game.rename_new(location, new_place)
  notice = "{path} had been changed, so it's kept as {game.name_of(new_place)}"
  Log.line("modpack: {system.unquoted_line(notice)}")
}

// Returns the next number after a run of taken ones. Thousands of files can share a name, so it
// doubles and then halves, and doesn't try each.
fn free_number(is_taken: fn(Int) -> Bool fails io.Error) -> Int {
  var taken = 0, free = 1
  while is_taken(free) {
    taken = free
    free *= 2
  }

  while free - taken > 1 {
    middle = taken + (free - taken) / 2
    if is_taken(middle) { taken = middle } else { free = middle }
  }

  free
}

// Rescues each stored file that no longer has the digest that it was installed with.
pub fn rescue_edited(game: io.Folder, moves: [Move]) {
  for move in moves {
    installed = move.digest else continue
    location = store.path_of(move.slot)
    if store.has(game, move.slot) and digest.of_file(game, location) != installed {
      rescue(game, location, move.path)
    }
  }
}
