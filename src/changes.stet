// What has become of the installed files, since the pack went in.
import io
import ./digest { Digest }
import ./game_path
import ./setup { File }
import ./tree { Conflict, Tree }

// What's at an installed file's path. `other` is a folder or a link, or else there's no telling.
pub type Found = nothing | file(Digest) | other

// The paths are spelled as in the installed pack's report.
pub type Changes = Map<Text, Found>

// Returns the installed files that something else has changed or deleted.
pub fn find(game: io.Folder, on_disk: Tree, installed: [File]) -> Changes {
  var changes = Map<Text, Found>()
  for file in installed {
    found = look(game, on_disk, file.path)
    if found != :file(file.digest) { changes[file.path] = found }
  }

  changes
}

fn look(game: io.Folder, on_disk: Tree, path: Str) -> Found {
  located = on_disk.find(path) catch Conflict(_) { return :other }
  node = located else return :nothing
  content_at(game, node.path)
}

// Something has to be there.
pub fn content_at(game: io.Folder, location: Str) -> Found {
  if digest.of_file(game, location) is some(content) { :file(content) } else { :other }
}

// Leaves out the changes at these paths, in any letter case.
pub fn without(changes: Changes, paths: [Text]) -> Changes {
  keys = Set.of(paths.map(path => game_path.key(path)))
  changes.filter((path, _) => not keys.has(game_path.key(path)))
}
