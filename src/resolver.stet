// Decides which work can start, as indexes, files and patched files arrive in any order.
//
// Each patch that can't run yet is parked with the mod that it depends on, and is looked at again
// only when that mod has news.
import ./game_path { PathKey }
import ./index { Index }
import ./pack { Pack }
import ./progress { Base, Progress }
import ./store { Content }

pub type Fetch = index(mod: Size) | files(mod: Size, Index)

// A patch that has been downloaded.
pub data Pending { mod: Size, key: PathKey, path: Text, patch: Content }
pub data PatchJob { pending: Pending, base: Base }

pub type Resolver {
  mods: List<Progress>,
  fetches: Deque<Fetch>,
  runnable: Deque<PatchJob> = Deque(),
  parked: List<Map<PathKey, List<Pending>>>,  // for each mod, the patches that wait for it
}

pub fn Resolver.new(pack: Pack) -> Resolver {
  // Indexes go first, since a patch may be waiting only to hear that a mod doesn't touch its file.
  var fetches = Deque<Fetch>()
  for mod in 0..pack.mods.size { fetches.push_back(:index(mod)) }
  Resolver {
    mods: pack.mods.map(mod => Progress.new(mod.optional)),
    fetches,
    parked: List.filled(pack.mods.size, Map<PathKey, List<Pending>>()),
  }
}

pub fn Resolver.progress(self) -> List<Progress> { @mods }

pub fn Resolver.is_done(self) -> Bool { @mods.all(mod => mod.is_settled()) }

pub fn Resolver.next_fetch(edit self) -> Fetch? { @fetches.pop_front() }

pub fn Resolver.next_patch(edit self) -> PatchJob? {
  while @runnable.pop_front() is some(job) {
    if not @is_left_out(job.pending.mod) { return job }
  }

  none
}

pub fn Resolver.index_arrived(edit self, mod: Size, take index: Index) {
  @fetches.push_back(:files(mod, index))
  @mods[mod].add_index(index)
  @rethink(mod)
}

// `contents` has a file or a patch for each entry of the mod's index.
pub fn Resolver.files_arrived(edit self, mod: Size, contents: Map<PathKey, Content>) {
  var supplied = Map<PathKey, Content>(), patches = List<Pending>()
  for key, entry in @mods[mod].index.entries {
    content = contents.get(key) else panic("a download has all that its index lists")
    match entry.action {
      :supply => supplied[key] = content
      :patch => patches.push(Pending { mod, key, path: entry.path, patch: content })
    }
  }

  @mods[mod].add_files(supplied)
  for pending in take patches { @schedule(pending) }
  @rethink(mod)
}

pub fn Resolver.patch_applied(edit self, pending: Pending, take content: Content) {
  // Another of its patches may have failed while this one ran.
  if @is_left_out(pending.mod) { return }

  @mods[pending.mod].add_patched(pending.key, content)
  if @mods[pending.mod].is_settled() {
    @rethink(pending.mod)
  } else if @parked[pending.mod].swap_remove(pending.key) is some(waiting) {
    for next in waiting { @schedule(next) }
  }
}

// Leaves out an optional mod. Returns false if it had been left out already.
pub fn Resolver.leave_out(edit self, mod: Size, reason: Str) -> Bool {
  if @is_left_out(mod) { return false }
  @mods[mod].leave_out(reason)
  @rethink(mod)
  true
}

fn Resolver.is_left_out(self, mod: Size) -> Bool { @mods[mod].stage is :left_out(_) }

fn Resolver.rethink(edit self, mod: Size) {
  for _, waiting in replace(edit @parked[mod], Map()) {
    for pending in waiting { @schedule(pending) }
  }
}

fn Resolver.schedule(edit self, take pending: Pending) {
  match progress.underlying(@mods[..pending.mod], pending.key) {
    :certain(base) => @runnable.push_back(PatchJob { pending, base })
    :depends_on(mod) => @parked[mod].get_or_insert(pending.key, []).push(pending)
  }
}
