import system { FakeDisk }

with Fs, Disk, FileInfo, FileControl = FakeDisk.new()

// Takes a game through every command, and returns how often they looked at or opened a file.
fn count_lookups(count: Int, are_names_alike: Bool, are_edited: Bool) -> Int {
  paths = List.filled_by(count, at => if are_names_alike { "{at}/meta" } else { "all/{at}" })
  Fs.files["pack{count}/pack.json"] =
    copy `{"name": "p", "mods": [{"name": "m", "source": "m"}]}`.bytes

  for path in paths {
    Fs.files["game{count}/{path}"] = copy "own".bytes
    Fs.files["pack{count}/m/files/{path}"] = copy "new".bytes
  }

  earlier = FileInfo.stat.calls.size + Disk.open.calls.size
  (pack_path, game_folder): (Path, Path) = ("pack{count}", "game{count}")
  for _ in 0..2 {
    _ = install(pack_path, game_folder, 8, false)
    if are_edited {
      for path in paths { Fs.files["game{count}/{path}"] = copy "mine".bytes }
    }

    _ = status(game_folder)
    _ = roll_back(game_folder)
  }

  FileInfo.stat.calls.size + Disk.open.calls.size - earlier
}

test "no command's work on the disk grows much faster than the number of files" {
  (are_names_alike, are_edited) = (each(false, true), each(false, true))
  few = count_lookups(40, are_names_alike, are_edited)
  many = count_lookups(160, are_names_alike, are_edited)
  expect few < many <= 5 * few
}

test "a listing that fails is never taken for an empty folder" {
  Fs.files["pack/pack.json"] = copy `{"name": "p", "mods": [{"name": "m", "source": "m"}]}`.bytes
  for path in ["pack/m/files/a", "pack/m/files/b/c", "game/d/e"] { Fs.files[path] = [] }
  printed = install("pack", "game", 8, false).output
  Fs.failing_calls = [each(0..80)]
  reported = status("game") catch io.Error(_) { return }
  expect reported == printed
}
