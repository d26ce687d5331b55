// Checks the files that patches are given, so that trouble in the game's folder is never blamed on
// a mod.
import system
import tasks
import ./changes { Found }
import ./digest
import ./game { Game }
import ./game_path { PathKey }
import ./index { Index }
import ./ledger { Ledger }
import ./resolver { PatchJob }
import ./source { Interrupted }
import ./store { Slot }
import ./tree { Node, Tree }

// A file that a patch needs can't be used, through no fault of the mod's.
pub data Trouble { reason: Text }

pub Trouble is Shown {
  fn text(self) -> LogLine { system.unquoted_line(@reason) }
}

// The backups that have passed their check, so that one isn't read again for each mod.
pub type SoundSlots { slots: Set<Slot> = Set() }

pub fn SoundSlots.new() -> SoundSlots { SoundSlots {} }
pub fn SoundSlots.has(self, slot: Slot) -> Bool { @slots.has(slot) }
pub fn SoundSlots.add(edit self, slot: Slot) { @slots.add(slot) }

pub shared port Sound = SoundSlots { has, add }

// Returns the paths that a mod patches where the game's own file can't be used, and why. It's too
// early to tell whether those files are needed.
pub fn find_troubles(held: Game, plain_game: Tree, listed: Index) -> Map<PathKey, Text> {
  var troubles = Map<PathKey, Text>()
  for key, entry in listed.entries {
    if entry.action is :patch and plain_game.nodes.get(key) is some(node) {
      check_own(held, node) catch e {
        if tasks.is_canceled() { fail Interrupted {} }
        troubles[key] = "{e}"
      }
    }
  }

  troubles
}

// Fails if the patch, or the stored file that it was applied to, isn't as it was stored.
pub fn check(held: Game, plain_game: Tree, job: PatchJob) {
  (pending, subject) = (job.pending, "a download for {job.pending.path} in {store.folder}")
  check_stored(held, subject, pending.patch.slot, :file(pending.patch.digest))
  if job.base is :from_mod(content) {
    check_stored(held, subject, content.slot, :file(content.digest))
  } else if plain_game.nodes.get(pending.key) is some(Node { kind: :stored(slot), path, .. }) {
    check_backup(held, path, slot)
  }
}

fn check_own(held: Game, node: Node) {
  if node.kind is :file { _ = held.folder.open(node.path) }
  if node.kind is :stored(slot) and not Sound.has(slot) {
    check_backup(held, node.path, slot)
    Sound.add(slot)
  }
}

fn check_backup(held: Game, path: Str, slot: Slot) {
  check_stored(held, "the backup of {path}", slot, Ledger.new(held.state).expected(slot))
}

fn check_stored(held: Game, subject: Str, slot: Slot, expected: Found?) {
  found = digest.of_file(held.folder, store.path_of(slot))
    else fail Trouble { reason: "{subject} is missing, and a patch needs it" }

  if expected is not none and expected != :file(found) {
    fail Trouble { reason: "{subject} is damaged, and a patch needs it" }
  }
}
