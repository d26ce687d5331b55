import system { FakeDisk }

with Fs, Disk, FileInfo, FileControl = FakeDisk.new()

fn keep(game: io.Folder, text: Str) {
  game.save(store.path_of("slot"), text)
  keep_file(game, "slot", "meta.json", "it's")
}

test "keeping one more file doesn't look at every kept file with its name" {
  io.make_folders("game/.modpack/store")
  game = io.Folder.open_to_edit("game")
  for number in 1..=200 {
    earlier = FileInfo.stat.calls.size
    keep(game, "{number}")
    expect 0 < FileInfo.stat.calls.size - earlier <= 30
    expect game.read_text("{folder}/{number}-meta.json") == "{number}"
  }
}

test "the number is free, whichever kept files the player has deleted" (taken: Set<u8>, run: u8) {
  number = free_number(tried => tried <= run or taken.any(each => each == tried))
  expect number > run and not taken.any(each => each == number)
}
