// A slow and obvious version of the rules, which takes one whole mod after another. It calls
// nothing of the program's.

// With so few paths, mods often meet. The game starts with the first two.
pub table Place | lower: Str      | mixed: Str {
  config        | "config.ini"    | "Config.INI"
  sky           | "data/sky"      | "DATA/Sky"
  map           | "maps/new/isle" | "Maps/New/Isle"
}

// A patch that fits was made for what the rules say is below it. One that's `for_game` was made for
// the game's own file, and fits only if no mod has changed that.
pub type Change = supply | fitting_patch | patch_for_game
pub type Outage = reliable | no_index | no_files
pub data Touch { change: Change, is_mixed_case: Bool }

pub data ModSketch { is_optional: Bool, config: Touch?, sky: Touch?, map: Touch?, luck: u8 }

pub type Sketch = List<ModSketch> where it.size <= 6

// `expects` is none for a file that's supplied whole.
pub data Item { place: Place, path: Text, expects: Text?, leaves: Text }
pub data Mod { name: Text, is_optional: Bool, outage: Outage, items: List<Item> }
pub data Outcome { text: Text, supplier: Text? = none, patched_by: List<Text> = [] }

pub data World {
  mods: List<Mod>,
  succeeds: Bool,
  left_out: List<Text>,
  files: Map<Place, Outcome>,  // those that the pack touches
}

pub fn games_own(place: Place) -> Text? {
  if place is :map { none } else { "own {place.name}" }
}

pub fn world_of(sketch: [ModSketch]) -> World {
  var world = World { mods: [], succeeds: true, left_out: [], files: Map() }
  for number, each_sketch in sketch {
    mod = world.fill_in("m{number}", each_sketch)
    world.add(mod)
  }

  world
}

fn World.text_at(self, place: Place) -> Text? { @files.get(place)?.text else games_own(place) }

fn World.fill_in(self, name: Str, sketch: ModSketch) -> Mod {
  var items = List<Item>()
  touches = [(Place.config, sketch.config), (Place.sky, sketch.sky), (Place.map, sketch.map)]
  for (place, maybe_touch) in touches {
    touch = maybe_touch else continue
    expects: Text? = match touch.change {
      :supply => none
      :fitting_patch => @text_at(place) else "missing"
      :patch_for_game => games_own(place) else "missing"
    }

    path = if touch.is_mixed_case { place.mixed } else { place.lower }
    items.push(Item { place, path, expects, leaves: "{expects else "new {place.name}"}\n{name}" })
  }

  outage: Outage = match sketch.luck % 8 {
    3 => :no_index
    5 => :no_files
    else => :reliable
  }

  Mod { name, is_optional: sketch.is_optional, outage, items }
}

fn World.add(edit self, mod: Mod) {
  @mods.push(mod)
  fits = mod.items.all(item => item.expects is none or item.expects == @text_at(item.place))
  if mod.outage is not :reliable or not fits {
    if mod.is_optional { @left_out.push(mod.name) } else { @succeeds = false }
    return
  }

  for item in mod.items {
    if item.expects is none {
      @files[item.place] = Outcome { text: item.leaves, supplier: mod.name }
    } else {
      edit file = @files.get_or_insert(item.place, Outcome { text: "" })
      file.text = item.leaves
      file.patched_by.push(mod.name)
    }
  }
}

// Returns the game's files and folders. The game's spelling wins, and then the first mod's.
pub fn World.contents(self) -> List<Text> {
  var lines: List<Text> = [
    "Config.ini={@text_at(:config) else ""}",
    "Data/",
    "Data/Sky={@text_at(:sky) else ""}",
  ]

  installed = @mods.filter(mod => not @left_out.has(mod.name))
  if installed.flat_map(mod => mod.items).first_where(item => item.place is :map) is some(first) {
    lines.push("{first.path[..4]}/")
    lines.push("{first.path[..8]}/")
    lines.push("{first.path}={@text_at(:map) else ""}")
  }

  lines
}
