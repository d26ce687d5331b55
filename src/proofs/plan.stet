// What every plan does for the player's files, for any picture of a game and any saved state.
// - Folders are only tested, and so is that no two files share a slot.
part of plan

pub proof fn install_can_be_rolled_back(game: Tree, state: State, target: Setup, plan: Plan) {
  require Draft.new(game, state) returns _ and Draft.new(game, state).install(target) returns _
  require identical(plan, Draft.new(game, state).install(target))

  claim is_switch(game, state, target.files, plan)

  // The earlier setups are all remembered.
  claim plan.after.setups.size == state.setups.size + 1
  claim is_same_files(last_files(state.setups), last_files(plan.after.setups[..state.setups.size]))
  claim every at in 0..state.setups.size - 1 { plan.after.setups[at] == state.setups[at] }

  // Whatever leaves the game becomes a backup, or is kept with the previous pack.
  claim every move in plan.journal.outs {
    plan.after.backups.has(move)
      or has_file(last_files(plan.after.setups[..state.setups.size]), move)
  }
}

pub proof fn rollback_restores(game: Tree, state: State, plan: Plan) {
  require not state.setups.is_empty()
  require Draft.new(game, state) returns _ and Draft.new(game, state).roll_back() returns _
  require identical(plan, Draft.new(game, state).roll_back())

  claim is_switch(game, state, last_files(state.setups[..state.setups.size - 1]), plan)
  claim plan.after.setups.size == state.setups.size - 1
  claim every at in 0..state.setups.size - 2 { plan.after.setups[at] == state.setups[at] }

  // The last rollback gives back every overwritten file, and leaves none in the store.
  claim if state.setups.size == 1 {
    plan.after.backups.is_empty()
      and every backup in state.backups { goes_in(plan.journal.ins, backup.path, backup.slot) }
  }

  // Whatever leaves the game becomes a backup, or is marked to be checked for the player's edits.
  claim every move in plan.journal.outs {
    plan.after.backups.has(move) or any marked in plan.after.discarded {
      marked.slot == move.slot and any file in last_files(state.setups) {
        game_path.is_same_file(move.path, file.path) and marked.installed_digest == file.digest
      }
    }
  }
}

pub proof fn install_carries_update(
  game: Tree,
  state: State,
  update: Changes,
  target: Setup,
  plan: Plan,
) {
  require Draft.after_update(game, state, update) returns _
  require Draft.after_update(game, state, update).install(target) returns _
  require identical(plan, Draft.after_update(game, state, update).install(target))

  claim plan.after.setups.size == 1 and is_same_files(target.files, last_files(plan.after.setups))
  claim all_go_in(target.files, plan.journal.ins)
  claim revives_nothing(state, update, target.files, plan)
  claim loses_nothing(state, update, plan)
}

pub proof fn rollback_carries_update(game: Tree, state: State, update: Changes, plan: Plan) {
  require Draft.after_update(game, state, update) returns _
  require identical(plan, Draft.after_update(game, state, update).finish())

  claim plan.after.setups.is_empty() and plan.after.backups.is_empty()
  claim revives_nothing(state, update, [], plan)
  claim loses_nothing(state, update, plan)
}

// Of all that was in the store, only backups that the update hasn't superseded go into the game, or
// wait for a later switch.
spec fn revives_nothing(state: State, update: Changes, wanted: [File], plan: Plan) -> Bool {
  every incoming in plan.journal.ins {
    has_file(wanted, incoming.move()) or is_current(state, update, incoming.move())
  }
    and every move in plan.after.backups {
      plan.journal.outs.has(move) or is_current(state, update, move)
    }
}

spec fn loses_nothing(state: State, update: Changes, plan: Plan) -> Bool {
  after = plan.after

  // Each backup returns, stays a backup, or is marked to be kept.
  every backup in state.backups {
    goes_in(plan.journal.ins, backup.path, backup.slot)
      or has_move(after.backups, backup.path, backup.slot)
      or is_superseded(update, backup, after.superseded)
  }
    // Whatever leaves the game becomes a backup, or is marked to be checked for the player's edits.
    and every move in plan.journal.outs {
      after.backups.has(move) or is_discarded(state, update, move, after.discarded)
    }
    and are_earlier_discarded(state, after.discarded)
}

spec fn is_updated(update: Changes, path: Str) -> Bool {
  any taken, _ in update { game_path.is_same_file(taken, path) }
}

spec fn is_current(state: State, update: Changes, move: Move) -> Bool {
  any backup in state.backups {
    backup.slot == move.slot
      and game_path.is_same_file(backup.path, move.path)
      and not is_updated(update, backup.path)
  }
}

// The only digest that lets it be deleted is that of the update's file at the same path.
spec fn is_superseded(update: Changes, backup: Move, superseded: [Superseded]) -> Bool {
  is_updated(update, backup.path) and any marked in superseded {
    marked.slot == backup.slot
      and if marked.update_digest is some(spare) {
        any path, found in update {
          game_path.is_same_file(path, backup.path) and found == :file(spare)
        }
      }
  }
}

// It's an installed file that isn't the update's.
spec fn is_discarded(state: State, update: Changes, move: Move, discarded: [Discarded]) -> Bool {
  any marked in discarded {
    marked.slot == move.slot and any file in last_files(state.setups) {
      not update.has(file.path)
        and game_path.is_same_file(move.path, file.path)
        and marked.installed_digest == file.digest
    }
  }
}

spec fn are_earlier_discarded(state: State, discarded: [Discarded]) -> Bool {
  every at in 0..state.setups.size - 1 {
    every file in state.setups[at].files {
      if file.slot is some(slot) {
        discarded.has(Discarded { path: file.path, slot, installed_digest: file.digest })
      }
    }
  }
}

// The plan takes the game from the setup that it has to the one with the `wanted` files.
spec fn is_switch(game: Tree, state: State, wanted: [File], plan: Plan) -> Bool {
  (ins, backups) = (plan.journal.ins, plan.after.backups)

  // The old files go out, and the wanted ones go in and are remembered.
  has_left(game, last_files(state.setups), plan.journal.outs)
    and all_go_in(wanted, ins)
    and is_same_files(wanted, last_files(plan.after.setups))
    // Each backup returns to its own path, unless a wanted file covers that. Then it's still kept.
    and every backup in state.backups {
      goes_in(ins, backup.path, backup.slot) or has_move(backups, backup.path, backup.slot)
    }
    and every backup in backups { has_path(wanted, backup.path) }
    // Nothing else goes in.
    and every incoming in ins {
      has_file(wanted, incoming.move()) or has_move(state.backups, incoming.path, incoming.slot)
    }
    // The journal is ahead of the old state, and not of the new one.
    and state.run < plan.journal.run
    and plan.journal.run == plan.after.run
}

spec fn last_files(setups: [Setup]) -> [File] {
  setup = setups.last() else return []
  setup.files
}

spec fn has_move(moves: [Move], path: Str, slot: Slot) -> Bool {
  any move in moves {
    move.slot == slot and game_path.is_same_file(move.path, path)
  }
}

spec fn goes_in(ins: [Incoming], path: Str, slot: Slot) -> Bool {
  any incoming in ins {
    incoming.slot == slot and game_path.is_same_file(incoming.path, path)
  }
}

spec fn has_file(files: [File], move: Move) -> Bool {
  any file in files {
    file.slot == move.slot and game_path.is_same_file(move.path, file.path)
  }
}

spec fn has_path(files: [File], path: Str) -> Bool {
  any file in files { game_path.is_same_file(path, file.path) }
}

// Whatever the game has at these files' paths is moved out, unless it's a folder.
spec fn has_left(game: Tree, files: [File], outs: [Move]) -> Bool {
  every file in files {
    every key, node in game.nodes {
      if game_path.has_key(file.path, key) and node.kind is not :folder {
        any move in outs { move.path == node.path }
      }
    }
  }
}

// A file has no slot if the player deleted it.
spec fn all_go_in(files: [File], ins: [Incoming]) -> Bool {
  every file in files {
    if file.slot is some(slot) { goes_in(ins, file.path, slot) }
  }
}

spec fn is_same(a: File, b: File) -> Bool {
  (a.path == b.path or game_path.is_same_file(a.path, b.path))
    and a.digest == b.digest
    and a.credit == b.credit
}

spec fn is_same_files(a: [File], b: [File]) -> Bool {
  a.size == b.size and every at in 0..a.size { is_same(a[at], b[at]) }
}

// The rest describe the stages of a draft.

spec fn is_taken_off(game: Tree, present: [File], set_aside: [File], outs: [Move]) -> Bool {
  is_same_files(present, set_aside)
    and has_left(game, present, outs)
    and every move in outs { has_file(set_aside, move) }
}

spec fn is_uncovered(backups: [Move], moves: Map<PathKey, Move>) -> Bool {
  every backup in backups {
    game_path.key(backup.path) returns _
      and moves.get(game_path.key(backup.path)) is some(move)
      and move.slot == backup.slot
  }
    and every key, move in moves {
      game_path.has_key(move.path, key) and has_move(backups, move.path, move.slot)
    }
}

spec fn is_laid(before: Draft, after: Draft, files: [File]) -> Bool {
  all_go_in(files, after.journal.ins)
    and every incoming in before.journal.ins { after.journal.ins.has(incoming) }
    and every incoming in after.journal.ins {
      before.journal.ins.has(incoming) or has_file(files, incoming.move())
    }
    and every move in before.journal.outs { after.journal.outs.has(move) }
    and every move in after.journal.outs {
      before.journal.outs.has(move) or after.covered.has(move)
    }
    and every move in before.covered { after.covered.has(move) }
    and every move in after.covered { before.covered.has(move) or has_path(files, move.path) }
    and every move in after.covered {
      before.covered.has(move)
        or after.journal.outs.has(move)
        or any _, backup in before.uncovered { backup == move }
    }
    and every key, move in before.uncovered {
      after.uncovered.get(key) == move or after.covered.has(move)
    }
    and every key, move in after.uncovered { before.uncovered.get(key) == move }
}
