// Finds out what has become of an unfinished switch's files, and changes nothing.
//
// An update or the player may have been at the game since, so a file is known by its bytes, and is
// looked for in any letter case.
import io
import ./changes
import ./game_path { PathKey }
import ./ledger { Ledger }
import ./state { Incoming, Journal, Move, State }
import ./store { Slot }
import ./tree { Conflict, Node, Tree }

// The game as it is now, without the second spellings that it had before the switch.
pub type View { tree: Tree, twins: Set<Text> }

// Fails if there's no telling what's at one of the journal's paths.
pub fn View.new(game: io.Folder, journal: Journal) -> View {
  view = View { tree: tree.scan(game), twins: Set.of(journal.twins) }
  paths = journal.paths_out() + journal.paths_in()
  moved = Set.of(paths.map(path => game_path.key(path)))
  for path in paths {
    view.tree.check_readable(path)
    for folder in game_path.folders_above(path) {
      if not moved.has(game_path.key(folder))
          and view.at(folder).any(node => node.kind is :special) {
        fail Conflict { reason: "{path} is behind {folder}, which isn't a real folder" }
      }
    }
  }

  view
}

pub fn View.at(self, path: Str) -> List<Node> {
  @tree.all_at(path).filter(node => node.path == path or not @twins.has(node.path))
}

// Spells a folder as the game now does, as far as the game has it. Returns none if a file is in its
// way.
pub fn View.spell_folder(self, path: Str) -> Text? {
  var spelled = ""
  for folder in game_path.folders_above("{path}/") {
    name = game_path.name(folder)
    spelled += if spelled.is_empty() { copy name } else { "/{name}" }
    found = @at(spelled)
    node = found.first_where(node => node.path == spelled) else (found.first() else continue)
    if node.kind is not :folder { return none }
    spelled = node.path
  }

  spelled
}

// The same, for the folders above a file.
pub fn View.spell(self, path: Str) -> Text? {
  folder = game_path.parent(path) else return path
  "{try @spell_folder(folder)}/{game_path.name(path)}"
}

pub data Survey {
  arrived: List<Move> = [],    // the switch's files that are in the game, as they're spelled now
  displaced: List<Move> = [],  // the outs whose paths it had filled again, and that are now empty
  changed: List<Text> = [],    // the other paths where the previous setup won't be as it was
  losses: List<Text> = [],     // why the right file for a path can't be told or restored
}

type MoveStatus = made | not_made | unknown

// Moves are made in order and undone in reverse, so the others can tell whether one was made, when
// its own file is gone. Positions count the outs, and then the ins.
data Reach { last_made: Int, first_not_made: Int }

fn Reach.new(seen: [MoveStatus]) -> Reach {
  Reach {
    last_made: seen.find_last_where(status => status is :made) else -1,
    first_not_made: seen.find_where(status => status is :not_made) else seen.size,
  }
}

fn Reach.status_of(self, at: Int) -> MoveStatus {
  if at <= @last_made { :made } else if at >= @first_not_made { :not_made } else { :unknown }
}

type Surveyor { game: read io.Folder, view: read View, ledger: Ledger }

// `before` is the state that the switch began from.
pub fn of(game: io.Folder, view: View, journal: Journal, before: State) -> Survey {
  surveyor = Surveyor { game, view, ledger: Ledger.during(journal, before) }
  outs = Map.of(journal.outs, move => (game_path.key(move.path), move))
  var survey = Survey {}, ins_seen = List<MoveStatus>()

  // The ins whose files are neither in the store nor in the game, with their positions.
  var strayed = Map<PathKey, (Int, Slot)>()
  for at, move in journal.ins {
    key = game_path.key(move.path)
    if surveyor.find_arrived(move, outs.get(key)) is some(path) {
      survey.arrived.push(Move { path, slot: move.slot })
      ins_seen.push(:made)
    } else if store.has(game, move.slot) {
      ins_seen.push(:not_made)
    } else {
      if not outs.has(key) and view.at(move.path).any(node => node.kind is not :folder) {
        survey.changed.push(move.path)
      }

      strayed[key] = (journal.outs.size + at, move.slot)
      ins_seen.push(:unknown)
    }
  }

  outs_seen = journal.outs.map(move => {
    if store.has(game, move.slot) { return MoveStatus.made }

    // What's in the game could otherwise be an incoming file with the same bytes.
    is_unmoved = not strayed.has(game_path.key(move.path)) and surveyor.is_in_game(move)
    if is_unmoved { :not_made } else { :unknown }
  })

  reach = Reach.new(outs_seen + ins_seen)
  arrived = Set.of(survey.arrived.map(move => move.path))
  made_folders = Set.of(journal.made_folders.map(folder => game_path.key(folder)))
  for at, move in journal.outs {
    key = game_path.key(move.path)
    stays_filled = view.at(move.path).any(node => {
      if node.kind is :folder { not made_folders.has(key) } else { not arrived.has(node.path) }
    })

    if stays_filled { continue }
    is_stored = outs_seen[at] is :made
    if not is_stored { survey.add_missing(move, reach.status_of(at)) }
    if strayed.get(key) is some((nth, slot)) and reach.status_of(nth) is not :not_made {
      if is_stored { survey.displaced.push(move) }
      if reach.status_of(nth) is :made { continue }
      survey.losses.push(
        "either {move.path} has been deleted, or the file that was to go there is missing from "
          + store.path_of(slot)
      )
    }

    if is_stored and surveyor.is_backup_damaged(move) {
      survey.losses.push("the backup of {move.path} is damaged in {store.path_of(move.slot)}")
    }
  }

  survey
}

// The outgoing file is neither in the game nor in the store.
fn Survey.add_missing(edit self, out: Move, status: MoveStatus) {
  missing = "the backup of {out.path} is missing from {store.path_of(out.slot)}"
  match status {
    :not_made => @changed.push(out.path)
    :made => @losses.push(missing)
    :unknown => @losses.push("either {out.path} has been deleted, or {missing}")
  }
}

// Returns where an incoming file is in the game. `out` is the move that made room for it.
fn Surveyor.find_arrived(self, move: Incoming, out: Move?) -> Text? {
  // If the two have the same bytes, the one in the game stands in for a backup that's no good.
  if out is some(earlier)
      and @ledger.expected(earlier.slot) == @ledger.expected(move.slot)
      and @is_in_game(earlier)
      and (not store.has(@game, earlier.slot) or @is_backup_damaged(earlier)) {
    return none
  }

  is_out_stored = out is none or (out is some(earlier) and store.has(@game, earlier.slot))

  // After a power cut, a file that was being moved can have both of its names.
  in_store = @game.stat(store.path_of(move.slot))
  for node in @view.at(move.path) {
    if node.kind is :folder { continue }
    if in_store is some(stored) and not (node.stat is some(seen) and seen.is_same_file(stored)) {
      continue
    }

    if @holds(node.path, move.slot) else is_out_stored { return node.path }
  }

  none
}

fn Surveyor.is_in_game(self, move: Move) -> Bool {
  @view.at(move.path).any(node => node.kind is not :folder and @holds(node.path, move.slot) == true)
}

fn Surveyor.is_backup_damaged(self, out: Move) -> Bool {
  @holds(store.path_of(out.slot), out.slot) == false
}

// Says whether what's at `location` is the slot's file, or returns none if that wasn't recorded.
fn Surveyor.holds(self, location: Str, slot: Slot) -> Bool? {
  recorded = try @ledger.expected(slot)
  changes.content_at(@game, location) == recorded
}
