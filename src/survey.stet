// Finds out what has become of an unfinished switch's files, and changes nothing.
//
// An update or the player may have been at the game since, so a file is known by its bytes, and is
// looked for in any letter case.
import io
import ./changes
import ./game_path { PathKey }
import ./ledger { Ledger }
import ./state { Incoming, Journal, Move, State }
import ./store { Slot }
import ./tree { Conflict, Node, Tree }

// The game as it is now, without the second spellings that it had before the switch.
pub type View { tree: Tree, twins: Set<Text> }

// Fails if there's no telling what's at one of the journal's paths.
pub fn View.new(game: io.Folder, journal: Journal) -> View {
  view = View { tree: tree.scan(game), twins: Set.of(journal.twins) }
  paths = journal.paths_out() + journal.paths_in()
  moved = Set.of(paths.map(path => game_path.key(path)))
  for path in paths {
    view.tree.check_readable(path)
    for folder in game_path.folders_above(path) {
      if not moved.has(game_path.key(folder))
          and view.at(folder).any(node => node.kind is :special) {
        fail Conflict { reason: "{path} is behind {folder}, which isn't a real folder" }
      }
    }
  }

  view
}

pub fn View.at(self, path: Str) -> List<Node> {
  @tree.all_at(path).filter(node => node.path == path or not @twins.has(node.path))
}

// Spells a folder as the game now does, as far as the game has it. Returns none if a file is in its
// way.
pub fn View.spell_folder(self, path: Str) -> Text? {
  var spelled = ""
  for folder in game_path.folders_above("{path}/") {
    name = game_path.name(folder)
    spelled += if spelled.is_empty() { copy name } else { "/{name}" }
    found = @at(spelled)
    node = found.first_where(node => node.path == spelled) else (found.first() else continue)
    if node.kind is not :folder { return none }
    spelled = node.path
  }

  spelled
}

// The same, for the folders above a file.
pub fn View.spell(self, path: Str) -> Text? {
  folder = game_path.parent(path) else return path
  "{try @spell_folder(folder)}/{game_path.name(path)}"
}

pub data Survey {
  arrived: List<Move> = [],    // the switch's files that are in the game, as they're spelled now
  displaced: List<Move> = [],  // the outs whose paths it had filled again, and that are now empty
  changed: List<Text> = [],    // the other paths where the previous setup won't be as it was
  losses: List<Loss> = [],
}

// Why the right file for a path can't be told or restored, and the slot to put that right in.
pub type Loss { kind: LossKind, path: Text, slot: Slot }

type LossKind = backup_damaged | backup_lost | backup_lost_or_deleted | incoming_lost_or_deleted

pub fn Loss.reason(self) -> Text {
  place = store.path_of(@slot)
  match @kind {
    :backup_damaged => "the backup of {@path} is damaged in {place}"
    :backup_lost => "the backup of {@path} is missing from {place}"
    :backup_lost_or_deleted =>
      "either {@path} has been deleted, or the backup of {@path} is missing from {place}"
    :incoming_lost_or_deleted =>
      "either {@path} has been deleted, or the file that was to go there is missing from {place}"
  }
}

type Direction = outward | inward
type MoveStatus = made | not_made | unknown
type Fate = deleted | lost | lost_or_deleted

// This tells a deletion from a loss. A file that's nowhere was deleted if the kill left it in the
// game, and lost if the kill left it in the store.
table fate_of_missing(direction: Direction, status: MoveStatus) -> Fate {
  :outward | :not_made => :deleted
  :outward | :made     => :lost
  :inward  | :not_made => :lost
  :inward  | :made     => :deleted
  _        | :unknown  => :lost_or_deleted
}

type Whereabouts = in_game | in_store | nowhere

// Where one move's file is now. Positions count the outs, and then the ins.
data Sighting { move: Move, direction: Direction, position: Int, whereabouts: Whereabouts }

fn Sighting.key(self) -> PathKey { game_path.key(@move.path) }

table status_shown(direction: Direction, whereabouts: Whereabouts) -> MoveStatus {
  :outward | :in_game  => :not_made
  :outward | :in_store => :made
  :inward  | :in_store => :not_made
  :inward  | :in_game  => :made
  _        | :nowhere  => :unknown
}

// How far the switch had got. Moves are made in order and undone in reverse, so the others can tell
// whether one was made, when its own file is gone.
data Reach { last_made: Int, first_not_made: Int }

fn Reach.new(outs: [Sighting], ins: [Sighting]) -> Reach {
  shown = outs.map(out => status_shown(:outward, out.whereabouts))
    + ins.map(incoming => status_shown(:inward, incoming.whereabouts))

  Reach {
    last_made: shown.find_last_where(status => status is :made) else -1,
    first_not_made: shown.find_where(status => status is :not_made) else shown.size,
  }
}

fn Reach.status_of(self, at: Int) -> MoveStatus {
  if at <= @last_made { :made } else if at >= @first_not_made { :not_made } else { :unknown }
}

// Returns none unless the file is missing.
fn Reach.fate_of(self, file: Sighting) -> Fate? {
  if file.whereabouts is not :nowhere { return none }
  fate_of_missing(file.direction, @status_of(file.position))
}

type Surveyor { game: read io.Folder, view: read View, journal: read Journal, ledger: Ledger }

// `before` is the state that the switch began from.
pub fn of(game: io.Folder, view: View, journal: Journal, before: State) -> Survey {
  surveyor = Surveyor { game, view, journal, ledger: Ledger.during(journal, before) }
  ins = surveyor.find_ins()
  missing = ins.filter(incoming => incoming.whereabouts is :nowhere)
  missing_ins = Map.of(missing, incoming => (incoming.key(), incoming))
  outs = surveyor.find_outs(missing_ins)
  reach = Reach.new(outs, ins)

  var survey = Survey {
    arrived: ins
      .filter(incoming => incoming.whereabouts is :in_game)
      .map(incoming => incoming.move),
    changed: surveyor.overwritten_additions(missing),
  }

  for out in surveyor.to_refill(outs, survey.arrived) {
    surveyor.judge(edit survey, out, missing_ins.get(out.key()), reach)
  }

  survey
}

// Notes whatever keeps an outgoing file from going back. `missing_in` was to take its place.
fn Surveyor.judge(self, edit survey: Survey, out: Sighting, missing_in: Sighting?, reach: Reach) {
  (path, slot) = (out.move.path, out.move.slot)
  match reach.fate_of(out) {
    none => {}
    some(:deleted) => survey.changed.push(path)
    some(:lost) => survey.losses.push(Loss { kind: :backup_lost, path, slot })
    some(:lost_or_deleted) => survey.losses.push(Loss { kind: :backup_lost_or_deleted, path, slot })
  }

  // If the incoming file was deleted, the path stays empty, and the backup isn't needed.
  is_stored = out.whereabouts is :in_store
  if missing_in is some(incoming) and reach.fate_of(incoming) != :lost {
    if is_stored { survey.displaced.push(out.move) }
    if reach.fate_of(incoming) == :deleted { return }
    survey.losses.push(Loss { kind: :incoming_lost_or_deleted, path, slot: incoming.move.slot })
  }

  if is_stored and @is_backup_damaged(out.move) {
    survey.losses.push(Loss { kind: :backup_damaged, path, slot })
  }
}

// A file that's in the game is spelled as it is there.
fn Surveyor.find_ins(self) -> List<Sighting> {
  outs = Map.of(@journal.outs, move => (game_path.key(move.path), move))
  var sightings = List<Sighting>()
  for at, incoming in @journal.ins {
    arrived_at = @find_arrived(incoming, outs.get(game_path.key(incoming.path)))
    whereabouts: Whereabouts = if arrived_at is not none {
      :in_game
    } else if store.has(@game, incoming.slot) {
      :in_store
    } else {
      :nowhere
    }

    move = Move { path: arrived_at else incoming.path, slot: incoming.slot }
    position = @journal.outs.size + at
    sightings.push(Sighting { move, direction: :inward, position, whereabouts })
  }

  sightings
}

fn Surveyor.find_outs(self, missing_ins: Map<PathKey, Sighting>) -> List<Sighting> {
  var sightings = List<Sighting>()
  for position, move in @journal.outs {
    // Where the incoming file is missing, what's in the game could be that one, with the same
    // bytes.
    whereabouts: Whereabouts = if store.has(@game, move.slot) {
      :in_store
    } else if not missing_ins.has(game_path.key(move.path)) and @is_in_game(move) {
      :in_game
    } else {
      :nowhere
    }

    sightings.push(Sighting { move, direction: :outward, position, whereabouts })
  }

  sightings
}

// Returns the paths that the switch was adding, where the game now has some other file.
fn Surveyor.overwritten_additions(self, missing_ins: [Sighting]) -> List<Text> {
  if missing_ins.is_empty() { return [] }
  replaced = Set.of(@journal.outs.map(move => game_path.key(move.path)))
  missing_ins
    .filter(incoming => not replaced.has(incoming.key()))
    .map(incoming => incoming.move.path)
    .filter(path => @view.at(path).any(node => node.kind is not :folder))
}

// Returns the outs whose paths will be empty, once the switch's own files and folders are gone.
fn Surveyor.to_refill(self, outs: [Sighting], arrived: [Move]) -> List<Sighting> {
  arrived_paths = Set.of(arrived.map(move => move.path))
  made_folders = Set.of(@journal.made_folders.map(folder => game_path.key(folder)))
  outs.filter(out => @view.at(out.move.path).all(node => {
    if node.kind is :folder { made_folders.has(out.key()) } else { arrived_paths.has(node.path) }
  }))
}

// Returns where an incoming file is in the game. `out` is the move that made room for it.
fn Surveyor.find_arrived(self, move: Incoming, out: Move?) -> Text? {
  // If the two have the same bytes, the one in the game stands in for a backup that's no good.
  if out is some(earlier)
      and @ledger.expected(earlier.slot) == @ledger.expected(move.slot)
      and @is_in_game(earlier)
      and (not store.has(@game, earlier.slot) or @is_backup_damaged(earlier)) {
    return none
  }

  is_out_stored = out is none or (out is some(earlier) and store.has(@game, earlier.slot))

  // After a power cut, a file that was being moved can have both of its names.
  in_store = @game.stat(store.path_of(move.slot))
  for node in @view.at(move.path) {
    if node.kind is :folder { continue }
    if in_store is some(stored) and not (node.stat is some(seen) and seen.is_same_file(stored)) {
      continue
    }

    if @holds(node.path, move.slot) else is_out_stored { return node.path }
  }

  none
}

fn Surveyor.is_in_game(self, move: Move) -> Bool {
  @view.at(move.path).any(node => node.kind is not :folder and @holds(node.path, move.slot) == true)
}

fn Surveyor.is_backup_damaged(self, out: Move) -> Bool {
  @holds(store.path_of(out.slot), out.slot) == false
}

// Says whether what's at `location` is the slot's file, or returns none if that wasn't recorded.
fn Surveyor.holds(self, location: Str, slot: Slot) -> Bool? {
  recorded = try @ledger.expected(slot)
  changes.content_at(@game, location) == recorded
}
