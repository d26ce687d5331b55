// Plans a switch from the setup that's in the game to another.
//
// Installing and rolling back are planned alike. On a picture of the game, the present setup is
// first taken off, which leaves the plain game, and then the other setup is laid over that.
part proofs/plan

import ./changes { Changes, Found }
import ./game_path { PathKey }
import ./setup { File, Setup }
import ./state { Discarded, Incoming, Journal, Move, State, Superseded }
import ./store { Slot }
import ./tree { Conflict, Tree }

pub data Plan { journal: Journal, after: State }

pub type Draft {
  pub readonly game: Tree,
  journal: Journal,
  setups: List<Setup>,
  made_folders: List<Text> = [],
  uncovered: Map<PathKey, Move> = Map(),  // backups that go back into the game
  covered: List<Move> = [],               // backups that stay in the store, or go there
  discarded: List<Discarded> = [],
  superseded: List<Superseded> = [],
}
  claim every key, move in @uncovered { game_path.has_key(move.path, key) }

// Returns a draft whose `game` is the plain game, as it would be with no pack.
pub fn Draft.new(take game: Tree, state: State) -> Draft {
  claim if succeeds { is_uncovered(state.backups, result.uncovered) }
  claim if succeeds { result.covered.is_empty() and result.journal.ins.is_empty() }
  claim if succeeds {
    result.journal.run == state.run + 1 and result.setups.size == state.setups.size
  }

  claim if succeeds {
    every at in 0..state.setups.size - 1 { result.setups[at] == state.setups[at] }
  }

  claim if succeeds {
    is_taken_off(old game, last_files(state.setups), last_files(result.setups), result.journal.outs)
  }

  made = game.find_folders(state.made_folders)
  journal = Journal { run: state.next_run(), twins: game.twins() }
  var draft = Draft { game, journal, setups: state.setups }

  if draft.setups.pop() is some(present) { draft.setups.push(draft.take_off(present)) }
  draft.journal.removed_folders = draft.game.remove_empty(made)
  draft.made_folders = Set.of(made).difference(Set.of(draft.journal.removed_folders)).keys()
  draft.uncovered = uncover(state.backups, edit draft.game, edit draft.journal.made_folders)
  draft
}

// Returns a draft whose `game` is the updated plain game, and that has dropped every setup. It's
// planned as if the installed pack had never had the update's paths.
pub fn Draft.after_update(take game: Tree, state: State, update: Changes) -> Draft {
  claim if succeeds {
    result.setups.is_empty() and result.covered.is_empty() and result.journal.ins.is_empty()
  }

  claim if succeeds {
    every _, move in result.uncovered { is_current(state, update, move) }
  }

  claim if succeeds {
    every backup in state.backups {
      is_superseded(update, backup, result.superseded) or any _, move in result.uncovered {
        move.slot == backup.slot and game_path.is_same_file(move.path, backup.path)
      }
    }
  }

  claim if succeeds {
    every move in result.journal.outs { is_discarded(state, update, move, result.discarded) }
  }

  claim if succeeds { are_earlier_discarded(state, result.discarded) }

  (backups, superseded) = split_backups(state.backups, update)
  own_folders = folders_holding(game, update.keys())
  made_folders = game.find_folders(state.made_folders).filter(folder => not own_folders.has(folder))
  rest = State {
    run: state.run,
    setups: without_update(state.setups, update),
    backups,
    made_folders,
  }

  var draft = Draft.new(game, rest)
  draft.discarded = stored_files(replace(edit draft.setups, []))
  draft.superseded = superseded
  draft
}

// Returns the backups that are still the game's own, and those that the update has superseded.
fn split_backups(backups: [Move], update: Changes) -> (List<Move>, List<Superseded>) {
  claim every move in result.0 { backups.has(move) and not is_updated(update, move.path) }
  claim every backup in backups {
    result.0.has(backup) or is_superseded(update, backup, result.1)
  }

  var taken = Map<PathKey, Found>()
  for path, found in update {
    invariant every done, _ in update {
      _rest.has(done) or (game_path.key(done) returns _ and taken.has(game_path.key(done)))
    }

    invariant every key, value in taken {
      any other, same in update { game_path.has_key(other, key) and same == value }
    }

    taken[game_path.key(path)] = found
  }

  var current = List<Move>(), superseded = List<Superseded>()
  for at, backup in backups {
    invariant every done in backups[..at] {
      current.has(done) or is_superseded(update, done, superseded)
    }

    (path, slot) = (backup.path, backup.slot)
    match taken.get(game_path.key(path)) {
      none => current.push(backup)
      some(:file(content)) => superseded.push(Superseded { path, slot, update_digest: content })
      some(:nothing | :other) => superseded.push(Superseded { path, slot })
    }
  }

  (current, superseded)
}

fn without_update(take setups: List<Setup>, update: Changes) -> List<Setup> {
  claim result.size == (old setups).size
  claim every at in 0..result.size - 1 { result[at] == (old setups)[at] }
  claim every file in last_files(result) {
    last_files(old setups).has(file) and not update.has(file.path)
  }

  if edit setups.last() is some(present) { present.files.retain(file => not update.has(file.path)) }
  setups
}

// Returns whatever is at the paths, and the folders above that. Fails if there's no telling.
fn folders_holding(game: Tree, paths: [Text]) -> Set<Text> {
  var folders = Set<Text>()
  for path in paths {
    node = game.find(path) else continue
    folders.extend(game_path.folders_above("{node.path}/"))
  }

  folders
}

// Puts the backups in the picture, and returns the moves that would put them in the game.
fn uncover(backups: [Move], edit game: Tree, edit new_folders: List<Text>) -> Map<PathKey, Move> {
  claim if succeeds { is_uncovered(backups, result) }

  var moves = Map<PathKey, Move>()
  for backup in backups {
    invariant every key, _ in moves { game.nodes.has(key) }

    path = game.add(backup.path, backup.slot, edit new_folders)
    moves[game_path.key(path)] = Move { path, slot: backup.slot }
  }

  moves
}

// Returns the setup with the slots that its files go to.
fn Draft.take_off(edit self, take present: Setup) -> Setup {
  proved require @journal.outs.is_empty()
  claim if succeeds {
    is_taken_off(old @game, (old present).files, result.files, @journal.outs)
  }

  for at, edit file in present.files {
    invariant every move in @journal.outs { has_file(present.files[..at], move) }
    invariant every key, node in (old @game).nodes {
      @game.nodes.get(key) == node or any move in @journal.outs { move.path == node.path }
    }

    if @game.find(file.path) is some(node) and node.kind is not :folder {
      file.slot = @move_out(node.path)
    }
  }

  present
}

fn Draft.move_out(edit self, path: Str) -> Slot {
  slot = store.slot_from_game(@journal.run, @journal.outs.size)
  @journal.outs.push(Move { path, slot })
  @game.remove(path)
  slot
}

// Lays a setup over the plain game, and makes it the present one. `is_new` says that its files are
// downloads.
fn Draft.lay(edit self, take target: Setup, is_new: Bool) {
  claim if succeeds { is_laid(old self, self, (old target).files) }
  claim if succeeds {
    @setups.size == old @setups.size + 1 and (old @setups).is_prefix_of(@setups)
  }

  claim if succeeds { is_same_files((old target).files, last_files(@setups)) }

  for edit file in target.files { @place(edit file, is_new) }

  @setups.push(target)
}

fn Draft.place(edit self, edit file: File, is_new: Bool) {
  claim if succeeds {
    is_laid(old self, self, [old file]) and is_same(old file, file)
  }

  path = @clear(file.path)
  slot = file.slot.take() else return  // The player had deleted it, so the path stays empty.
  file.path = @game.add(path, slot, edit @journal.made_folders)
  @journal.ins.push(Incoming {
    path: file.path,
    slot,
    download_digest: if is_new { file.digest } else { none },
  })
}

// Backs up the game's own file at a path, if it has one. Returns the spelling to use in its place.
fn Draft.clear(edit self, path: Str) -> Text {
  node = @game.find(path) else return path
  if node.kind is :file {
    @covered.push(Move { path: node.path, slot: @move_out(node.path) })
  } else if @uncovered.swap_remove(game_path.key(path)) is some(backup) {
    @covered.push(backup)
    @game.remove(path)
  }

  node.path
}

pub fn Draft.install(take self, take target: Setup) -> Plan {
  @lay(target, true)
  @finish()
}

pub fn Draft.roll_back(take self) -> Plan {
  present = @setups.pop() else panic("only a game with a pack is rolled back")
  if @setups.pop() is some(previous) { @lay(previous, false) }
  @discarded = stored_files([present])
  @finish()
}

fn stored_files(setups: [Setup]) -> List<Discarded> {
  claim every setup in setups {
    every file in setup.files {
      if file.slot is some(slot) {
        result.has(Discarded { path: file.path, slot, installed_digest: file.digest })
      }
    }
  }

  var stored = List<Discarded>()
  for setup in setups {
    stored += setup.files.filter_map(file => Discarded {
      path: file.path,
      slot: try file.slot,
      installed_digest: file.digest,
    })
  }

  stored
}

// With nothing laid over it, the plan leaves the plain game.
pub fn Draft.finish(take self) -> Plan {
  @journal.ins += returning(@uncovered)
  after = State {
    run: @journal.run,
    setups: @setups,
    backups: @covered,
    made_folders: @made_folders + @journal.made_folders,
    discarded: @discarded,
    superseded: @superseded,
  }

  Plan { journal: @journal, after }
}

fn returning(backups: Map<PathKey, Move>) -> List<Incoming> {
  claim every _, backup in backups {
    result.has(Incoming { path: backup.path, slot: backup.slot })
  }

  claim every incoming in result {
    any _, backup in backups {
      backup.path == incoming.path and backup.slot == incoming.slot
    }
  }

  backups.values().map(backup => Incoming { path: backup.path, slot: backup.slot })
}
