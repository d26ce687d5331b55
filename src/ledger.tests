import ./digest
import ./state { Incoming }

fn holding(text: Str) -> Found { :file(digest.of(text)) }

test "a backup should hold what it left the game with, if that was recorded" {
  state = State { backup_digests: Map.of_pairs([("backup", digest.of("own"))]) }
  ledger = Ledger.new(state)
  expect ledger.allows("backup", holding("own"))
  expect not ledger.allows("backup", each(holding("noise"), Found.other))
  expect ledger.expected("unrecorded") is none and ledger.allows("unrecorded", holding("noise"))
}

test "a journal's record of a file comes before the state's" {
  state = State {
    backup_digests: Map.of_pairs([("damaged", digest.of("own")), ("unread", digest.of("own"))]),
  }

  journal = Journal {
    run: 1,
    ins: [Incoming { path: "a", slot: "download", download_digest: digest.of("mod") }],
    contents: Map.of_pairs([("damaged", holding("noise"))]),
  }

  ledger = Ledger.during(journal, state)
  expect ledger.expected("download") == holding("mod")
  expect ledger.expected("damaged") == holding("noise")
  expect ledger.expected("unread") == holding("own")
}
