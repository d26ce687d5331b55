// A slow and obvious version of the rules, which takes one whole mod after another. It calls
// nothing of the program's.

// With so few paths, mods often meet. The game starts with the first two.
pub table Place | lower: Str      | mixed: Str {
  config        | "config.ini"    | "Config.INI"
  sky           | "data/sky"      | "DATA/Sky"
  map           | "maps/new/isle" | "Maps/New/Isle"
}

// A patch that fits was made for what the rules say is below it. One that's `for_game` was made for
// the game's own file, and fits only if no mod has changed that.
pub type Change = supply | fitting_patch | patch_for_game
pub type Outage = reliable | no_index | no_files
pub data Touch { change: Change, is_mixed_case: Bool }

// `needs` has a bit for each earlier mod, and the lowest is for the one just before.
pub data ModSketch {
  is_optional: Bool,
  config: Touch?,
  sky: Touch?,
  map: Touch?,
  luck: u8,
  needs: u8? = none,
}

pub type Sketch = List<ModSketch> where it.size <= 6

// `expects` is none for a file that's supplied whole.
pub data Item { place: Place, path: Text, expects: Text?, leaves: Text }

// `stray` is one more file, which needs the game's folder to be a file, or the reverse.
pub data Mod {
  name: Text,
  is_optional: Bool,
  outage: Outage,
  items: List<Item>,
  stray: Text?,
  needs: List<Text>,
}

pub data Outcome {
  text: Text,
  supplier: Text? = none,
  patched_by: List<Text> = [],
  wins_over: List<Text> = [],
}

pub data World {
  mods: List<Mod>,
  succeeds: Bool,
  left_out: Map<Text, List<Text>>,  // with all of its faults, since any one may be reported
  files: Map<Place, Outcome>,       // those that the pack touches
  // The game's own files that a patch needs, so that trouble with one stops the install.
  needed: Set<Place> = Set(),
}

pub fn games_own(place: Place) -> Text? {
  if place is :map { none } else { "own {place.name}" }
}

pub fn without_needs(sketch: [ModSketch]) -> List<ModSketch> {
  sketch.map(mod => ModSketch { ..mod, needs: none })
}

// Every mod of the result succeeds.
pub fn without_faults(sketch: [ModSketch]) -> List<ModSketch> {
  sketch.map(mod => ModSketch {
    ..mod,
    config: mod.config.map(made_to_fit),
    sky: mod.sky.map(made_to_fit),
    map: mod.map.map(touch => Touch { ..touch, change: :supply }),
    luck: 0,
  })
}

fn made_to_fit(touch: Touch) -> Touch {
  if touch.change is :supply { touch } else { Touch { ..touch, change: :fitting_patch } }
}

pub fn world_of(sketch: [ModSketch]) -> World {
  var world = World { mods: [], succeeds: true, left_out: Map(), files: Map() }
  for number, each_sketch in sketch {
    mod = world.fill_in("m{number}", each_sketch)
    world.install(mod)
    world.mods.push(mod)
  }

  world
}

fn World.text_at(self, place: Place) -> Text? { @files.get(place)?.text else games_own(place) }

fn World.fill_in(self, name: Str, sketch: ModSketch) -> Mod {
  var items = List<Item>()
  touches = [(Place.config, sketch.config), (Place.sky, sketch.sky), (Place.map, sketch.map)]
  for (place, maybe_touch) in touches {
    touch = maybe_touch else continue
    expects: Text? = match touch.change {
      :supply => none
      :fitting_patch => @text_at(place) else "missing"
      :patch_for_game => games_own(place) else "missing"
    }

    path = if touch.is_mixed_case { place.mixed } else { place.lower }
    items.push(Item { place, path, expects, leaves: "{expects else "new {place.name}"}\n{name}" })
  }

  outage: Outage = match sketch.luck % 8 {
    3 => :no_index
    5 => :no_files
    else => :reliable
  }

  stray: Text? = match sketch.luck % 15 {
    2 => "dAtA"
    7 => "CONFIG.ini/Below"
    else => none
  }

  var needs = List<Text>()
  for back, earlier in @mods.reversed() {
    if ((sketch.needs else 0) >> back) & 1 == 1 { needs.push(earlier.name) }
  }

  Mod { name, is_optional: sketch.is_optional, outage, items, stray, needs }
}

fn World.faults_of(self, mod: Mod) -> List<Text> {
  strays = mod.faults_of_stray()
  match mod.outage {
    :no_index => ["p/{mod.name}: no such file or folder"]
    :no_files => strays + ["the download broke off"]
    :reliable => strays + mod.items.filter_map(item => @misfit(item))
  }
}

fn Mod.faults_of_stray(self) -> List<Text> {
  stray = @stray else return []
  var faults: List<Text> = ["{stray} doesn't fit the game"]
  for item in @items {
    if stray == "dAtA" and item.place is :sky {
      faults.push("it has {item.path[..4]} as both a file and a folder")
    } else if stray != "dAtA" and item.place is :config {
      faults.push("it has CONFIG.ini as both a file and a folder")
    }
  }

  faults
}

fn World.misfit(self, item: Item) -> Text? {
  expected = try item.expects
  found = @text_at(item.place) else return "it patches {item.path}, but there's no such file"
  if found == expected { return none }
  "its patch to {item.path} was made for another version of the file"
}

fn World.installed_with(self, place: Place) -> List<Mod> {
  @mods.filter(mod => not @left_out.has(mod.name) and mod.items.any(item => item.place == place))
}

fn World.install(edit self, mod: Mod) {
  lacking = mod.needs.filter(name => @left_out.has(name))
  if mod.outage is :reliable and mod.stray is none and lacking.is_empty() {
    for item in mod.items {
      if item.expects is not none and not @files.has(item.place) { @needed.add(item.place) }
    }
  }

  faults = @faults_of(mod) + lacking.map(name => "it needs {name}, which was left out")
  if not faults.is_empty() {
    if mod.is_optional { @left_out[mod.name] = faults } else { @succeeds = false }
    return
  }

  for item in mod.items {
    if item.expects is none {
      wins_over = @installed_with(item.place).map(earlier => earlier.name)
      @files[item.place] = Outcome { text: item.leaves, supplier: mod.name, wins_over }
    } else {
      edit file = @files.get_or_insert(item.place, Outcome { text: "" })
      file.text = item.leaves
      file.patched_by.push(mod.name)
    }
  }
}

// The game's spelling wins, and then the first mod's.
fn World.spelling(self, place: Place) -> Text {
  match place {
    :config => "Config.ini"
    :sky => "Data/Sky"
    :map => @installed_with(:map)[0].items.filter(item => item.place is :map)[0].path
  }
}

// Returns the game's files and folders.
pub fn World.contents(self) -> List<Text> {
  var lines: List<Text> = [
    "Config.ini={@text_at(:config) else ""}",
    "Data/",
    "Data/Sky={@text_at(:sky) else ""}",
  ]

  if @text_at(:map) is some(text) {
    path = @spelling(:map)
    lines += ["{path[..4]}/", "{path[..8]}/", "{path}={text}"]
  }

  lines
}

// Returns each line of the report on a pack named p, as the wordings that it may have.
pub fn World.report(self) -> List<List<Text>> {
  mods = if @mods.size == 1 { "1 mod" } else { "{@mods.size} mods" }
  files = if @files.size == 1 { "1 file" } else { "{@files.size} files" }
  var lines: List<List<Text>> = [["p: {@mods.size - @left_out.size} of {mods}, {files}"]]
  for mod, faults in @left_out { lines.push(faults.map(fault => "left out {mod}: {fault}")) }

  width = @files.map((place, _) => @spelling(place).size).max() else 0
  for place in Place.all {
    file = @files.get(place) else continue
    var line = "{@spelling(place).pad_end(width)}  {file.supplier else "(game)"}"
    if file.patched_by.size > 0 { line += ", patched by {file.patched_by.join(", ")}" }
    if file.wins_over.size > 0 { line += " (wins over {file.wins_over.join(", ")})" }
    lines.push([line])
  }

  lines
}
