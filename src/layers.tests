// A model of a game over time: its own files, under a stack of packs of which only the last shows.
// It has no backups or journal, and calls nothing of the program's. Its paths are in lower case.

// `now` is what the player has made of the file, and is none if they deleted it.
// `made_from` is the game's own file, if this one is a patched copy of that.
pub data PackFile { installed: Text, now: Text?, made_from: Text? = none }
pub data Layer { pack: Text, files: Map<Text, PackFile> }

pub data Layers {
  own: Map<Text, Text> = Map(),
  stack: List<Layer> = [],
  folders: Set<Text> = Set(),
  added_folders: Set<Text> = Set(),
  kept: List<Text> = [],
}

fn is_below(path: Str, folder: Str) -> Bool { path.starts_with("{folder}/") }

fn folders_of(path: Str) -> List<Text> {
  (folder, some(_)) = path.cut_last('/') else return []
  folders_of(folder) + [copy folder]
}

pub fn Layer.new(pack: Str, paths: [Text]) -> Layer {
  files =
    Map.of(paths, path => (path, PackFile { installed: "{pack} {path}", now: "{pack} {path}" }))
  Layer { pack, files }
}

pub fn Layer.as_installed(self) -> Layer {
  var fresh = self
  for _, edit file in fresh.files { file.now = file.installed }
  fresh
}

pub fn Layer.altered(self) -> List<Text> {
  @files.filter((_, file) => file.now != file.installed).keys().sorted()
}

// The paths where the game no longer has the file that a pack's was made from.
fn Layers.outdated_in(self, files: Map<Text, PackFile>) -> List<Text> {
  files
    .filter((path, file) => file.made_from is not none and file.made_from != @own.get(path))
    .keys()
}

// The paths that a plain rollback is refused for.
pub fn Layers.outdated(self) -> List<Text> {
  (some(top), some(returning)) = (@stack.last(), @stack.get(@stack.size - 2)) else return []
  @outdated_in(returning.files).filter(path => not top.files.has(path))
}

fn Layers.uncovered(self) -> Map<Text, Text> {
  top = @stack.last() else return @own
  @own.filter((path, _) => not top.files.has(path))
}

pub fn Layers.files(self) -> Map<Text, Text> {
  var files = @uncovered()
  top = @stack.last() else return files
  for path, file in top.files {
    if file.now is some(text) { files[path] = text }
  }

  files
}

pub fn Layers.contents(self) -> List<Text> {
  (@files().map((path, text) => "{path}={text}") + @folders.map(folder => "{folder}/")).sorted()
}

// The player saves a file. Returns false if the disk wouldn't let them.
pub fn Layers.write(edit self, path: Str, text: Str) -> Bool {
  if @folders.has(path) or @files().any((other, _) => is_below(path, other)) { return false }
  @folders.extend(folders_of(path))
  @set(path, text)
  true
}

// The player deletes a file or a whole folder.
pub fn Layers.delete(edit self, path: Str) {
  @folders.retain(folder => folder != path and not is_below(folder, path))
  for other in @files().keys() {
    if other == path or is_below(other, path) { @set(other, none) }
  }
}

fn Layers.set(edit self, path: Str, take text: Text?) {
  if edit @stack.last() is some(top) and top.files.has(path) {
    top.files[path].now = text
  } else if text is some(new_text) {
    @own[path] = new_text
  } else {
    @own.swap_remove(path)
  }
}

// Here and below, false means that the switch is refused, and nothing has changed.
pub fn Layers.install(edit self, layer: Layer) -> Bool {
  if not @outdated_in(layer.files).is_empty() { return false }
  if @stack.last() == layer { return true }
  if not @make_room_for(layer.files.keys()) { return false }
  @stack.push(layer)
  true
}

pub fn Layers.roll_back(edit self) -> Bool {
  top = copy @stack.last() else return false
  if not @outdated().is_empty() { return false }
  returning = @stack.get(@stack.size - 2)?.files else Map()
  if not @make_room_for(returning.filter((_, file) => file.now is not none).keys()) { return false }
  @kept += top.altered().filter_map(path => top.files[path].now)
  _ = @stack.pop()
  true
}

// The lines that a command with --updated begins with.
pub fn Layers.update_lines(self, mine: [Text]) -> List<Text> {
  top = @stack.last() else return []
  top.altered().filter(path => not mine.has(path)).map(path => {
    if top.files[path].now is none and not @folders.has(path) {
      "gone {path}"
    } else {
      "updated {path}"
    }
  })
}

// Installs a pack with --updated, or rolls back with it if there's none.
pub fn Layers.carry(edit self, next: Layer?, mine: [Text]) -> Bool {
  if not mine.all(path => @stack.last() is some(top) and top.files.has(path)) { return false }
  if @stack.is_empty() and next is none { return false }
  var after = self
  after.take_update(mine)
  if not after.make_room_for(next?.files.keys() else []) { return false }
  if next is some(layer) { after.stack.push(layer) }
  self = after
  true
}

fn Layers.take_update(edit self, mine: [Text]) {
  top = @stack.pop() else return
  for path in top.altered() {
    now = top.files[path].now
    if mine.has(path) {
      if now is some(text) { @kept.push(text) }
      continue
    }

    if @own.swap_remove(path) is some(backup) and backup != now { @kept.push(backup) }
    if now is some(text) { @own[path] = text }
    if now is not none or @folders.has(path) {
      @added_folders.retain(folder => folder != path and not is_below(path, folder))
    }
  }

  for earlier in replace(edit @stack, []) {
    @kept += earlier.altered().filter_map(path => earlier.files[path].now)
  }
}

// Leaves the folders that the game needs for its own files and these, and those that no pack added.
fn Layers.make_room_for(edit self, paths: [Text]) -> Bool {
  files = @own.keys() + paths
  own_folders = @folders.difference(@added_folders).keys()
  needed = Set.of(own_folders + (files + own_folders).flat_map(path => folders_of(path)))
  if files.any(path => needed.has(path)) { return false }
  @added_folders = needed.difference(Set.of(own_folders))
  @folders = needed
  true
}
