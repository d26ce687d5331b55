// Finds out what has become of an unfinished switch's files, and changes nothing.
//
// An update or the player may have been at the game since, so a file is known by its bytes, and is
// looked for in any letter case.
import io
import ./changes { Found }
import ./digest { Digest }
import ./game_path
import ./state { Journal, Move }
import ./store { Slot }
import ./tree { Conflict, Node, Tree }

// The game as it is now, without the second spellings that it had before the switch.
pub type View { tree: Tree, twins: Set<Text> }

// Fails if there's no telling what's at one of the journal's paths.
pub fn View.new(game: io.Folder, journal: Journal) -> View {
  view = View { tree: tree.scan(game), twins: Set.of(journal.twins) }
  moves = journal.outs + journal.ins
  moved = Set.of(moves.map(move => game_path.key(move.path)))
  for move in moves {
    view.tree.check_readable(move.path)
    for folder in game_path.folders_above(move.path) {
      if not moved.has(game_path.key(folder))
          and view.at(folder).any(node => node.kind is :special) {
        fail Conflict { reason: "{move.path} is behind {folder}, which isn't a real folder" }
      }
    }
  }

  view
}

pub fn View.at(self, path: Str) -> List<Node> {
  @tree.all_at(path).filter(node => node.path == path or not @twins.has(node.path))
}

// Spells a folder as the game now does, as far as the game has it. Returns none if a file is in its
// way.
pub fn View.spell_folder(self, path: Str) -> Text? {
  var spelled = ""
  for folder in game_path.folders_above("{path}/") {
    name = game_path.name(folder)
    spelled += if spelled.is_empty() { copy name } else { "/{name}" }
    found = @at(spelled)
    node = found.first_where(node => node.path == spelled) else (found.first() else continue)
    if node.kind is not :folder { return none }
    spelled = node.path
  }

  spelled
}

// The same, for the folders above a file.
pub fn View.spell(self, path: Str) -> Text? {
  folder = game_path.parent(path) else return path
  "{try @spell_folder(folder)}/{game_path.name(path)}"
}

// The paths are spelled as they are now.
pub data Survey {
  arrived: List<Move> = [],   // the files that the switch put in the game, and that are still there
  replaced: List<Text> = [],  // where something else has been put in such a file's place
}

type Surveyor { game: read io.Folder, view: read View, contents: Map<Slot, Found> }

// `backup_digests` stands in for what an earlier version left out of its journal.
pub fn of(
  game: io.Folder,
  view: View,
  journal: Journal,
  backup_digests: Map<Slot, Digest>,
) -> Survey {
  var contents = journal.contents
  for move in journal.ins {
    recorded = move.digest else (backup_digests.get(move.slot) else continue)
    _ = contents.get_or_insert(move.slot, :file(recorded))
  }

  surveyor = Surveyor { game, view, contents }
  outs = Map.of(journal.outs, move => (game_path.key(move.path), move))
  var survey = Survey {}
  for move in journal.ins {
    out = outs.get(game_path.key(move.path))
    if surveyor.find_arrived(move, out) is some(path) {
      survey.arrived.push(Move { ..move, path })
    } else if out is none and not store.has(game, move.slot) {
      survey.replaced += view.at(move.path).map(node => node.path)
    }
  }

  survey
}

// Returns where an incoming file is in the game. `out` is the move that made room for it.
fn Surveyor.find_arrived(self, move: Move, out: Move?) -> Text? {
  // The two may have the same bytes.
  is_out_stored = out is none or (out is some(earlier) and store.has(@game, earlier.slot))
  if not is_out_stored and out is some(earlier) and @is_in_game(earlier) { return none }

  // After a power cut, a file that was being moved can have both of its names.
  in_store = @game.stat(store.path_of(move.slot))
  for node in @view.at(move.path) {
    if node.kind is :folder { continue }
    if in_store is some(stored) and not (node.stat is some(seen) and seen.is_same_file(stored)) {
      continue
    }

    if @holds(node.path, move.slot) else is_out_stored { return node.path }
  }

  none
}

fn Surveyor.is_in_game(self, move: Move) -> Bool {
  @view.at(move.path).any(node => node.kind is not :folder and @holds(node.path, move.slot) == true)
}

// Says whether what's at `location` is the slot's file, or returns none if that wasn't recorded.
fn Surveyor.holds(self, location: Str, slot: Slot) -> Bool? {
  recorded = try @contents.get(slot)
  changes.content_at(@game, location) == recorded
}
