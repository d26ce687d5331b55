// Says what each slot should hold. The records have that in three places: the state's digests of
// the backups, a journal's digests of its downloads, and a journal's contents of its other files.
import ./changes { Found }
import ./state { Journal, State }
import ./store { Slot }

pub type Ledger { state: read State, moving: Map<Slot, Found> = Map() }

// Between switches, a backup should hold what it left the game with.
pub fn Ledger.new(state: State) -> Ledger { Ledger { state } }

// During one, a file is known by what it held as the switch began, even if it was damaged by then.
pub fn Ledger.during(journal: Journal, before: State) -> Ledger {
  var moving = journal.contents
  for incoming in journal.ins {
    if incoming.download_digest is some(digest) { moving[incoming.slot] = :file(digest) }
  }

  Ledger { state: before, moving }
}

// Returns none if an earlier version of this program stored the file, and didn't record that.
pub fn Ledger.expected(self, slot: Slot) -> Found? {
  @moving.get(slot) else Found.file(try @state.backup_digests.get(slot))
}

// A file with no record is taken on trust.
pub fn Ledger.allows(self, slot: Slot, found: Found) -> Bool {
  expected = @expected(slot) else return true
  found == expected
}
