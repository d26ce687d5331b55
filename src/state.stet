// What the installer remembers about a game between runs.
import json { Json }
import ./changes { Found }
import ./digest { Digest }
import ./setup { Setup }
import ./store { Slot }

// A path in the game, and a slot that its file moves to or from.
pub data Move { path: Text, slot: Slot }

// A move into the game. A download has a digest, and a backup or an earlier pack's file has none.
pub data Incoming { path: Text, slot: Slot, download_digest: Digest? = none }

// A pack's file that's finished with. It's deleted if it's still as installed, and otherwise kept.
pub data Discarded { path: Text, slot: Slot, installed_digest: Digest? = none }

// A backup whose path an update has taken. It's deleted if the update's file has the same bytes,
// and otherwise kept. There's no digest if the update left no file there.
pub data Superseded { path: Text, slot: Slot, update_digest: Digest? = none }

pub Move is Json { removed = ["digest"] }  // No plain move was ever saved with one.
pub Incoming is Json { download_digest as "digest" }
pub Discarded is Json { installed_digest as "digest" }
pub Superseded is Json { update_digest as "digest" }

pub fn Incoming.move(self) -> Move {
  // The claims about plans and journals call this, so a slip here would change them too.
  claim result.path == @path and result.slot == @slot

  Move { path: @path, slot: @slot }
}

pub fn Incoming.is_download(self) -> Bool { @download_digest is not none }

pub data State {
  run: Size = 0,  // the number of the last switch that was completed
  setups: List<Setup> = [],  // the last is in the game, and a rollback returns to the one before
  backups: List<Move> = [],  // the game's own files that the last setup covers
  backup_digests: Map<Slot, Digest> = Map(),  // of those and earlier packs' files, as they left
  made_folders: List<Text> = [],  // the folders that the game has only because of a pack
  discarded: List<Discarded> = [],  // the files of the setups that the last switch ended
  superseded: List<Superseded> = [],  // the backups that it dropped
}

pub State is Json { is_saved = true }

pub fn State.next_run(self) -> Size { @run + 1 }

// The slot holds a backup, or a file of an earlier pack.
pub spec fn State.needs(self, slot: Slot) -> Bool {
  @backups.any(backup => backup.slot == slot)
    or @setups.any(setup => setup.files.any(file => file.slot == slot))
}

// No rollback needs the slot. In case a record has been lost, a file that came from the game also
// has to be listed as discarded or superseded.
pub spec fn State.can_spare(self, slot: Slot) -> Bool {
  not @needs(slot)
    and (not store.is_from_game(slot)
      or @discarded.any(file => file.slot == slot)
      or @superseded.any(backup => backup.slot == slot))
}

// Returns the slots that a later rollback will need.
pub fn State.slots_in_use(self) -> Set<Slot> {
  claim every slot: Slot {
    if @needs(slot) { result.has(slot) }
  }

  var slots = Set.of(@backups.map(backup => backup.slot))
  for setup in @setups { slots.extend(setup.files.filter_map(file => file.slot)) }
  slots
}

// The steps of one switch, in order. Every change to the game is one of them.
pub data Journal {
  run: Size,
  outs: List<Move> = [],             // from the game to slots that are free
  removed_folders: List<Text> = [],  // outermost first, as are the next
  made_folders: List<Text> = [],
  ins: List<Incoming> = [],            // from slots to paths that are free by then
  // These tell an undo what has changed since. An earlier version saved neither.
  contents: Map<Slot, Found> = Map(),  // what each file held, unless it's a download
  twins: List<Text> = [],              // the paths that the game spelled in more than one way
}

pub Journal is Json { is_saved = true }

pub fn Journal.paths_out(self) -> List<Text> { @outs.map(move => move.path) }
pub fn Journal.paths_in(self) -> List<Text> { @ins.map(incoming => incoming.path) }

// Returns the downloads, since nothing needs them once the switch is undone.
pub fn Journal.discarded_by_undo(self) -> List<Discarded> {
  @ins.filter_map(file => Discarded {
    path: file.path,
    slot: file.slot,
    installed_digest: try file.download_digest,
  })
}
