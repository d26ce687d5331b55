// How far each mod has got, and what that makes certain about a path.
import ./game_path { PathKey }
import ./index { Index }
import ./store { Content }

pub type Stage =
  | unlisted  // its index hasn't arrived
  | listed    // its files haven't arrived
  | patching  // some of its patches haven't been applied
  | waiting   // its own work is done, but a mod that it needs may still be left out
  | ready
  | left_out(Text)  // it's optional, and failed for this reason

pub type Progress {
  pub readonly is_optional: Bool,
  pub readonly needs: List<Size>,  // positions in the pack
  pub readonly stage: Stage = :unlisted,
  pub readonly index: Index = Index.empty(),
  // What the mod leaves at each path. A patched path is here once its patch has been applied.
  pub readonly contents: Map<PathKey, Content> = Map(),
  // What its patches made of files that weren't certain yet. Only more such trials are built on
  // these.
  pub readonly tentative: Map<PathKey, Content> = Map(),
}
  claim if @stage is :left_out(_) { @is_optional }

// What a mod does to a path, in any install that goes on to succeed.
pub type Effect = unknown | nothing | leaves(Content)

pub fn Progress.new(is_optional: Bool, take needs: List<Size> = []) -> Progress {
  Progress { is_optional, needs }
}

pub fn Progress.effect_on(self, key: PathKey) -> Effect {
  // Nothing is built on a mod that may still be left out, or that has been.
  claim if result is :leaves(_) and @is_optional { @stage is :ready }
  claim if result is :leaves(content) { @contents.get(key) == content }

  // A mod is passed over exactly when it's been left out, or its index doesn't have the path.
  claim (result is :nothing)
    == (@stage is :left_out(_) or (@stage is not :unlisted and not @index.entries.has(key)))

  // A file that's there isn't held back, unless its mod could still be left out.
  claim if @contents.has(key)
      and (@stage is :ready or (@stage is :patching | :waiting and not @is_optional)) {
    result is not :unknown
  }

  if @stage is :unlisted { return :unknown }
  if @stage is :left_out(_) or not @index.entries.has(key) { return :nothing }

  // If a required mod fails, nothing is installed, so its files needn't wait for its other patches.
  if @is_optional and @stage is not :ready { return :unknown }
  if @contents.get(key) is some(content) { :leaves(content) } else { :unknown }
}

// Returns the file that the mod is likely to leave, if it's held up by a need, its own or
// another's.
pub fn Progress.likely_file(self, key: PathKey) -> Content? {
  if @stage is not :waiting and @tentative.is_empty() { return none }
  @contents.get(key) else @tentative.get(key)
}

// Whatever was known about a path is still true later.
pub spec fn keeps_known(earlier: Progress, later: Progress) -> Bool {
  every key: PathKey {
    earlier.effect_on(key) is :unknown or later.effect_on(key) == earlier.effect_on(key)
  }
}

pub spec fn all_keep_known(earlier: [Progress], later: [Progress]) -> Bool {
  earlier.size == later.size and every at in 0..earlier.size { keeps_known(earlier[at], later[at]) }
}

pub fn Progress.is_settled(self) -> Bool { @stage is :ready | :left_out(_) }

// It's in any install that goes on to succeed.
pub fn Progress.is_sure(self) -> Bool { @stage is :ready or not @is_optional }

pub fn Progress.add_index(edit self, take index: Index) {
  require @stage is :unlisted
  claim keeps_known(old self, self) and @stage is :listed and identical(@index, old index)

  @index = index
  @stage = :listed
}

// Takes the contents of the files that the mod supplies whole.
pub fn Progress.add_files(edit self, take contents: Map<PathKey, Content>) {
  require @stage is :listed and @contents.is_empty()
  claim keeps_known(old self, self) and identical(@contents, old contents)

  @contents = contents
  @stage = if @contents.size == @index.entries.size { @stage_after_work() } else { :patching }
}

pub fn Progress.add_patched(edit self, key: PathKey, take content: Content) {
  require @stage is :patching and not @contents.has(key)
  claim keeps_known(old self, self) and @contents.get(key) == old content

  @contents[key] = content
  if @contents.size == @index.entries.size { @stage = @stage_after_work() }
}

pub fn Progress.add_tentative(edit self, key: PathKey, take content: Content) {
  claim keeps_known(old self, self)

  @tentative[key] = content
}

fn Progress.stage_after_work(self) -> Stage {
  if @needs.is_empty() { :ready } else { :waiting }
}

pub fn Progress.stop_waiting(edit self) {
  require @stage is :waiting
  claim keeps_known(old self, self) and @stage is :ready

  @stage = :ready
}

pub fn Progress.leave_out(edit self, reason: Str) {
  require @is_optional and not @is_settled()
  claim keeps_known(old self, self) and @stage is :left_out(_)

  @stage = :left_out(reason)
}

// The file that a patch is applied to.
pub type Base = games_own | from_mod(Content)
pub type Lookup = certain(Base) | depends_on(mod: Size)

// Returns the file that these mods leave at a path, or else the mod that it still depends on.
pub fn underlying(mods: [Progress], key: PathKey) -> Lookup {
  claim match result {
    :certain(:games_own) => untouched_from(mods, 0, key)
    :certain(:from_mod(content)) => any at in 0..mods.size {
      mods[at].effect_on(key) == :leaves(content) and untouched_from(mods, at + 1, key)
    }
    :depends_on(at) =>
      at < mods.size and mods[at].effect_on(key) is :unknown and untouched_from(mods, at + 1, key)
  }

  for at in reverse 0..mods.size {
    match mods[at].effect_on(key) {
      :unknown => return :depends_on(at)
      :leaves(content) => return :certain(:from_mod(content))
      :nothing => {}
    }
  }

  :certain(:games_own)
}

spec fn untouched_from(mods: [Progress], first: Int, key: PathKey) -> Bool {
  every at in max(first, 0)..mods.size { mods[at].effect_on(key) is :nothing }
}

// A file that was certain stays the same, whatever arrives or fails afterward.
pub proof fn certain_is_final(earlier: [Progress], later: [Progress], key: PathKey) {
  require all_keep_known(earlier, later)
  claim if underlying(earlier, key) is :certain(_) {
    underlying(later, key) == underlying(earlier, key)
  }
}
