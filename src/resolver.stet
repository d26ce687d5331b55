// Decides which work can start, as indexes, files and patched files arrive in any order.
//
// Each patch that can't run yet is parked with the mod that it depends on, and is looked at again
// only when that mod has news.
//
// An add-on's files aren't certain until the mods that it needs are. So that no work waits for
// those, a patch to such a file gets a trial. That decides nothing, but its result is reused if the
// same file turns out to be the patch's base.
import ./digest { Digest }
import ./game_path { PathKey }
import ./index { Index }
import ./pack { Pack }
import ./progress { Base, Progress }
import ./setup { Setup }
import ./store { Content }

pub type Fetch = index(mod: Size) | files(mod: Size, Index)

// A patch that has been downloaded.
pub data Pending {
  mod: Size,
  key: PathKey,
  path: Text,
  patch: Content,
  trial: Trial? = none,
  trouble: Text? = none,  // why the game's own file at its path can't be used
}

pub data PatchJob { pending: Pending, base: Base }

// `made` is none if the patch refused that base.
pub data Trial { base: Digest, made: Content? }
pub data TrialJob { pending: Pending, base: Content }

pub fn PatchJob.made_by_trial(self) -> Content? {
  // What was made from one content never stands in for a patch to another.
  claim if result is not none {
    @base is :from_mod(content) and @pending.trial == Trial { base: content.digest, made: result }
  }

  trial = try @pending.trial
  if @base is :from_mod(content) and content.digest == trial.base { trial.made } else { none }
}

// A patch fits only one content, so there's no more to try once it has been made.
fn Pending.is_worth_trying(self, base: Content) -> Bool {
  trial = @trial else return true
  trial.made is none and trial.base != base.digest
}

pub data Failed { mod: Size, reason: Text }

pub type Resolver {
  pack: Pack,
  mods: List<Progress>,
  add_ons: List<List<Size>>,  // for each mod, those that need it
  fetches: Deque<Fetch>,
  runnable: Deque<PatchJob> = Deque(),
  trials: Deque<TrialJob> = Deque(),
  parked: List<Map<PathKey, List<Pending>>>,  // for each mod, the patches that wait for it
  troubled: List<Pending> = [],  // those that may yet need a file of the game's that can't be used
}
  claim every job in @runnable { has_its_base(job, @mods) }
  claim every job in @runnable { is_listed(job.pending, @mods) }
  claim every job in @trials { is_listed(job.pending, @mods) }
  claim every by_key in @parked {
    every _, waiting in by_key {
      every pending in waiting { is_listed(pending, @mods) }
    }
  }
  claim has_needs_of(@pack, @mods)
  claim needs_are_met(@mods)
  claim every method { @pack == old @pack }
  // No news changes what was known, so a patch's base is still right once every mod has settled.
  claim every method { progress.all_keep_known(old @mods, @mods) }

// No mod is ready while one that it needs could be missing from the install.
spec fn needs_are_met(mods: [Progress]) -> Bool {
  every mod in mods {
    if mod.stage is :ready {
      every needed in mod.needs { needed < mods.size and mods[needed].is_sure() }
    }
  }
}

// Each mod has just the needs that the pack lists for it.
spec fn has_needs_of(pack: Pack, mods: [Progress]) -> Bool {
  mods.size == pack.mods.size and every at, mod in mods {
    mod.needs.size == pack.mods[at].needs.size and every nth, needed in mod.needs {
      needed < mods.size and pack.mods[needed].name == pack.mods[at].needs[nth]
    }
  }
}

// The patch is one that its mod's index has.
fn is_listed(pending: Pending, mods: [Progress]) -> Bool {
  mods.get(pending.mod) is some(mod)
    and mod.stage is not :unlisted
    and mod.index.entries.get(pending.key) is some(entry)
    and entry.path == pending.path
    and entry.action is :patch
}

// The job's base is what exactly the mods before its own leave at its path.
spec fn has_its_base(job: PatchJob, mods: [Progress]) -> Bool {
  job.pending.mod <= mods.size
    and progress.underlying(mods[..job.pending.mod], job.pending.key) == :certain(job.base)
}

proof fn bases_are_kept(jobs: Deque<PatchJob>, earlier: [Progress], later: [Progress]) {
  require progress.all_keep_known(earlier, later)
  require every job in jobs { has_its_base(job, earlier) }
  claim every job in jobs { has_its_base(job, later) } by {
    // The mods before the job's own have kept what was known of them too.
    progress.certain_is_final(earlier[..job.pending.mod], later[..job.pending.mod], job.pending.key)
  }
}

pub fn Resolver.new(pack: Pack) -> Resolver {
  claim result.pack == pack

  // Indexes go first, since a patch may be waiting only to hear that a mod doesn't touch its file.
  var fetches = Deque<Fetch>()
  for mod in 0..pack.mods.size { fetches.push_back(:index(mod)) }

  var positions = Map<Text, Size>()
  for at, mod in pack.mods {
    invariant every name, position in positions { pack.mods.get(position)?.name == name }

    positions[mod.name] = at
  }

  mods = pack.mods.map(mod => Progress.new(mod.optional, mod.needs.map(name => positions[name])))

  var add_ons = List.filled(mods.size, List<Size>())
  for at, mod in mods {
    for needed in mod.needs { add_ons[needed].push(at) }
  }

  Resolver {
    pack,
    mods,
    add_ons,
    fetches,
    parked: List.filled(pack.mods.size, Map<PathKey, List<Pending>>()),
  }
}

// Returns what the pack comes to, once every mod has settled.
pub fn Resolver.outcome(self) -> Setup {
  // No mod is ever installed without every mod that it needs.
  claim every mod in @pack.mods {
    if pack.has_unique_names(@pack.mods) and result.mods.has(mod.name) {
      every name in mod.needs { result.mods.has(name) }
    }
  }

  proof setup.installed_are_ready(@pack, @mods)
  setup.of(@pack, @mods)
}

pub fn Resolver.is_done(self) -> Bool { @mods.all(mod => mod.is_settled()) }

pub fn Resolver.next_fetch(edit self) -> Fetch? {
  // No index is skipped, or timing would decide whether an unreadable folder stops the install.
  while @fetches.pop_front() is some(fetch) {
    if not (fetch is :files(mod, _) and @is_left_out(mod)) { return fetch }
  }

  none
}

pub fn Resolver.next_patch(edit self) -> PatchJob? {
  claim if result is some(job) { is_listed(job.pending, @mods) and has_its_base(job, @mods) }

  // No patch is judged by a file of the game's that's known to be bad.
  claim if result is some(job) and job.base is :games_own { job.pending.trouble is none }

  while @runnable.pop_front() is some(job) {
    if job.base is :games_own and job.pending.trouble is not none { continue }
    if not @is_left_out(job.pending.mod) { return job }
  }

  none
}

// Says why the install has to stop, once a patch is sure to need a file of the game's that can't be
// used. Its mod's other patches make no difference, since which of them ran first mustn't decide.
pub fn Resolver.trouble(edit self) -> Text? {
  for pending in replace(edit @troubled, []) {
    match progress.underlying(@mods[..pending.mod], pending.key) {
      :certain(:from_mod(_)) => continue
      :certain(:games_own) => if @has_its_needs(pending.mod) { return pending.trouble }
      :depends_on(_) => {}
    }

    @troubled.push(pending)
  }

  none
}

pub fn Resolver.next_trial(edit self) -> TrialJob? {
  while @trials.pop_front() is some(job) {
    if not @is_left_out(job.pending.mod) { return job }
  }

  none
}

pub fn Resolver.index_arrived(edit self, mod: Size, take index: Index) {
  // A mod that it needs may have failed in the meantime.
  if @is_left_out(mod) { return }

  @fetches.push_back(:files(mod, index))
  @mods[mod].add_index(index)
  @rethink(mod)
}

// `contents` has a file or a patch for each entry of the mod's index. `troubles` has the patched
// paths where the game's own file can't be used, and why.
pub fn Resolver.files_arrived(
  edit self,
  mod: Size,
  contents: Map<PathKey, Content>,
  troubles: Map<PathKey, Text> = Map(),
) {
  // A whole file is recorded as it came, and a patch is never taken for the file that it makes.
  claim (old self).is_left_out(mod) or every key, entry in @mods[mod].index.entries {
    @mods[mod].contents.get(key) == if entry.action is :supply { contents.get(key) } else { none }
  }

  if @is_left_out(mod) { return }

  var supplied = Map<PathKey, Content>(), patches = List<Pending>()
  entries = @mods[mod].index.entries
  for key, entry in entries {
    invariant every pending in patches {
      pending.mod == mod
        and entries.get(pending.key) is some(listed)
        and listed.path == pending.path
        and listed.action is :patch
    }

    invariant every other: PathKey {
      if not _rest.has(other) and entries.get(other) is some(listed) and listed.action is :supply {
        supplied.get(other) == contents.get(other)
      } else {
        not supplied.has(other)
      }
    }

    content = contents.get(key) else panic("a download has all that its index lists")
    match entry.action {
      :supply => supplied[key] = content
      :patch => patches.push(Pending {
        mod,
        key,
        path: entry.path,
        patch: content,
        trouble: troubles.get(key),
      })
    }
  }

  @mods[mod].add_files(supplied)
  @troubled += patches.filter(pending => pending.trouble is not none)
  for pending in take patches { @schedule(pending) }
  @end_waits(mod)
  @rethink(mod)
}

pub fn Resolver.patch_applied(edit self, pending: Pending, take content: Content) {
  claim @is_left_out(pending.mod) or @mods[pending.mod].contents.get(pending.key) == old content

  // Another of its patches may have failed while this one ran.
  if @is_left_out(pending.mod) { return }

  @mods[pending.mod].add_patched(pending.key, content)
  proof bases_are_kept(@runnable, old @mods, @mods)
  if @mods[pending.mod].stage is :patching {
    @rethink_path(pending.mod, pending.key)
  } else {
    @end_waits(pending.mod)
    @rethink(pending.mod)
  }
}

pub fn Resolver.trial_ended(edit self, job: TrialJob, take made: Content?) {
  require is_listed(job.pending, @mods)

  (mod, key) = (job.pending.mod, job.pending.key)
  if made is some(content) {
    is_first = @mods[mod].tentative.is_empty()
    @mods[mod].add_tentative(key, content)
    if is_first { @rethink(mod) } else { @rethink_path(mod, key) }
  }

  @schedule(Pending { ..job.pending, trial: Trial { base: job.base.digest, made } })
}

// Fails a mod, and its add-ons down every chain. Returns those that hadn't failed already. The
// optional ones are left out. A required one ends the list and never settles, so the caller must
// stop.
pub fn Resolver.mod_failed(edit self, mod: Size, reason: Str) -> List<Failed> {
  var failures = List<Failed>(), queue = Deque<Failed>()
  queue.push_back(Failed { mod, reason })
  while queue.pop_front() is some(failed) {
    if @is_left_out(failed.mod) { continue }
    failures.push(failed)
    if not @mods[failed.mod].is_optional { break }

    @leave_out(failed)
    for add_on in @add_ons[failed.mod] {
      queue.push_back(Failed {
        mod: add_on,
        reason: "it needs {@pack.mods[failed.mod].name}, which was left out",
      })
    }
  }

  failures
}

fn Resolver.leave_out(edit self, failed: Failed) {
  @mods[failed.mod].leave_out(failed.reason)
  @rethink(failed.mod)
}

// If this mod's own work is done, that may be all that it and its chains of add-ons were waiting
// for.
fn Resolver.end_waits(edit self, mod: Size) {
  var to_check: List<Size> = if @mods[mod].stage is :ready { copy @add_ons[mod] } else { [mod] }
  while to_check.pop() is some(at) {
    if @mods[at].stage is :waiting and @has_its_needs(at) {
      @mods[at].stop_waiting()
      @rethink(at)
      to_check += @add_ons[at]
    }
  }
}

fn Resolver.has_its_needs(self, mod: Size) -> Bool {
  @mods[mod].needs.all(needed => @mods[needed].is_sure())
}

fn Resolver.is_left_out(self, mod: Size) -> Bool { @mods[mod].stage is :left_out(_) }

fn Resolver.rethink(edit self, mod: Size) {
  for _, waiting in replace(edit @parked[mod], Map()) {
    for pending in waiting { @schedule(pending) }
  }
}

fn Resolver.rethink_path(edit self, mod: Size, key: PathKey) {
  waiting = @parked[mod].swap_remove(key) else return
  for pending in waiting { @schedule(pending) }
}

fn Resolver.schedule(edit self, take pending: Pending) {
  proved require is_listed(pending, @mods)

  match progress.underlying(@mods[..pending.mod], pending.key) {
    :certain(base) => @runnable.push_back(PatchJob { pending, base })
    :depends_on(mod) => {
      if @mods[mod].likely_file(pending.key) is some(base) and pending.is_worth_trying(base) {
        @trials.push_back(TrialJob { pending, base })
      } else {
        @parked[mod].get_or_insert(pending.key, []).push(pending)
      }
    }
  }
}
