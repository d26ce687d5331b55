// Carries out a journal's steps, or undoes however many of them were done.
//
// Files only ever move, and no move replaces anything. Each slot is in just one step. Each kind of
// step is made durable before the next kind begins, so a power cut can't reorder them.
import io
import system
import ./game_path
import ./kept
import ./state { Journal, Move, State }
import ./store
import ./survey { Survey, View }
import ./warning { warn }

pub fn carry_out(game: io.Folder, journal: Journal) {
  // Every move is made.
  claim if succeeds {
    every move in journal.outs { move_out(_, move) returned _ }
  }

  claim if succeeds {
    every incoming in journal.ins { move_in(_, incoming.move()) returned _ }
  }

  // No other file is moved, and none is written to, replaced or deleted.
  claim before move_out(_, move) { journal.outs.has(move) }
  claim before move_in(_, move) { journal.ins.any(incoming => incoming.move() == move) }
  claim never uses files except [
    move_out,
    move_in,
    io.Folder.make_folders,
    io.Folder.remove_folder_if_empty,
    io.Folder.sync,
    io.Folder.sync_all,
  ]

  for move in journal.outs { move_out(game, move) }
  sync_moves_out(game, journal.paths_out())
  remove_folders(game, journal.removed_folders)
  make_folders(game, journal.made_folders)
  for incoming in journal.ins { move_in(game, incoming.move()) }
  sync_moves_in(game, journal.paths_in())
}

pub data Losses { reasons: List<Text> }

pub Losses is Shown {
  fn text(self) -> LogLine {
    system.unquoted_line(
      "an unfinished switch can't be undone: {@reasons.join("; ")}. Put each file back at that "
        + "place in the store, and try again. Or run `modpack status` with --anyway, to go on "
        + "without them"
    )
  }
}

// Puts the previous setup back, except where a file has been written or deleted since. That may be
// an update, so it stays that way. It's safe to run this again if it's interrupted.
pub fn undo(
  game: io.Folder,
  journal: Journal,
  before: State = State {},
  accepts_losses: Bool = false,
) {
  // A loss is never passed over unless the player has said so, and a refusal changes nothing.
  claim if succeeds {
    any survey.of returned found { accepts_losses or found.losses.is_empty() }
  }

  claim if fails Losses(_) { restore never called }
  claim never uses files except [files.read, restore]

  view = View.new(game, journal)
  found = survey.of(game, view, journal, before)
  reasons = found.losses.map(loss => loss.reason())
  if not accepts_losses and not reasons.is_empty() { fail Losses { reasons } }
  for reason in reasons { warn(reason) }
  for path in found.changed {
    warn("{path} has changed since the interruption, and stays so")
  }

  restore(game, journal, view, found)
}

fn restore(game: io.Folder, journal: Journal, view: View, found: Survey) {
  // These go first, since it's the later moves that show why their paths are empty.
  for move in found.displaced { kept.rescue_displaced(game, move) }
  for _, move in reverse found.arrived { undo_move_in(game, move) }
  sync_moves_out(game, as_spelled(view, journal.paths_in()))
  remove_folders(game, journal.made_folders.filter_map(folder => view.spell_folder(folder)))

  cleared = View.new(game, journal)
  make_folders(game, journal.removed_folders.filter_map(folder => cleared.spell_folder(folder)))
  for _, move in reverse journal.outs { undo_move_out(game, cleared, move) }
  sync_moves_in(game, as_spelled(cleared, journal.paths_out()))
}

// Leaves out the paths that a file above them is in the way of.
fn as_spelled(view: View, paths: [Text]) -> List<Text> {
  paths.filter_map(path => view.spell(path))
}

// After a power cut, a file that was being moved can have both of its names. Here and below, the
// extra name is removed.
fn undo_move_in(game: io.Folder, move: Move) {
  if store.has(game, move.slot) {
    game.remove(move.path, durable: false)
  } else {
    move_out(game, move)
  }
}

fn undo_move_out(game: io.Folder, view: View, move: Move) {
  in_store = game.stat(store.path_of(move.slot)) else return
  in_game = view.at(move.path)
  if in_game.is_empty() and view.spell(move.path) is some(path) {
    if game_path.parent(path) is some(folder) and not game.exists(folder) {
      game.make_folders(folder)
    }

    move_in(game, Move { ..move, path })
  } else if in_game.any(node => node.stat is some(seen) and seen.is_same_file(in_store)) {
    store.remove(game, move.slot)
  } else {
    kept.rescue_displaced(game, move)
  }
}

fn move_out(game: io.Folder, move: Move) {
  claim if succeeds {
    io.Folder.rename_new(from: move.path, to: store.path_of(move.slot)) returned _
  }

  claim never uses files except [io.Folder.rename_new]

  game.rename_new(move.path, store.path_of(move.slot), durable: false)
}

fn move_in(game: io.Folder, move: Move) {
  claim if succeeds {
    io.Folder.rename_new(from: store.path_of(move.slot), to: move.path) returned _
  }

  claim never uses files except [io.Folder.rename_new]

  game.rename_new(store.path_of(move.slot), move.path, durable: false)
}

fn remove_folders(game: io.Folder, folders: [Text]) {
  for _, folder in reverse folders { _ = game.remove_folder_if_empty(folder, durable: false) }
  game.sync_all(parents(folders))
}

fn make_folders(game: io.Folder, folders: [Text]) {
  for folder in folders { game.make_folders(folder, durable: false) }
  game.sync_all(parents(folders))
}

// A file's new name is made durable before the loss of its old one is.
fn sync_moves_out(game: io.Folder, paths: [Text]) {
  game.sync(store.folder)
  game.sync_all(parents(paths))
}

fn sync_moves_in(game: io.Folder, paths: [Text]) {
  game.sync_all(parents(paths))
  game.sync(store.folder)
}

fn parents(paths: [Text]) -> List<Text> {
  Set.of(paths.map(path => copy (game_path.parent(path) else ""))).keys()
}
