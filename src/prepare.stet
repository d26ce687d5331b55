// Fetches and patches a pack's mods, several at once, without touching the game's own files.
//
// Two pools of tasks take their work from one resolver. They're separate so that a patch never has
// to wait for a slow download to give up its place.
import cores
import io
import system
import tasks
import ./game { Game }
import ./game_path
import ./index { Index, ModFailure }
import ./pack { Pack }
import ./patch
import ./patch_inputs { Sound, SoundSlots, Trouble }
import ./resolver { Fetch, PatchJob, Resolver, TrialJob }
import ./setup { Setup }
import ./source { Interrupted }
import ./store { Content }
import ./tree { Conflict, Node, Tree }
import ./updates { Applied, Watch }

pub data Job {
  pack: read Pack,
  sources: read io.Folder,
  game: read Game,
  plain_game: read Tree,
  max_fetches: Int,
  is_verbose: Bool,
}

pub data RequiredModFailed { mod: Text, reason: Text }

pub RequiredModFailed is Shown {
  fn text(self) -> LogLine {
    "the required mod {@mod} failed: {system.unquoted_line(@reason)}"
  }
}

shared port Board = Resolver {
  next_fetch,
  next_patch,
  next_trial,
  index_arrived,
  files_arrived,
  patch_applied,
  trial_ended,
  mod_failed,
  trouble,
  is_done,
  outcome,
}

shared port Watched = Watch { knows, add_scanned, add_applied, so_far }

const news = tasks.Notify.new()

pub fn Job.run(self) -> (Setup, Watch) {
  @game.make_store()
  with Board = Resolver.new(@pack), Watched = Watch.new(), Sound = SoundSlots.new() {
    _ = tasks.all(
      () => tasks.each_index(min(@max_fetches, @pack.mods.size), _ => {
        while wait_for_work(() => Board.next_fetch()) is some(fetch) { @fetch(fetch) }
      }),
      () => tasks.each_index(cores.count(), _ => {
        while wait_for_work(next_patch_work) is some(work) {
          match work {
            :certain(job) => @patch(job)
            :trial(job) => @try_patch(job)
          }
        }
      }),
    )

    watch = Watched.so_far()
    (watch.with_bases(Board.outcome()), watch)
  }
}

type PatchWork = certain(PatchJob) | trial(TrialJob)

fn next_patch_work() -> PatchWork? {
  if Board.next_patch() is some(job) { :certain(job) } else { :trial(try Board.next_trial()) }
}

// Returns none once every mod is ready or left out.
fn wait_for_work<T: Owned>(next: nonblocking fn() -> T?) -> T? {
  var work: T? = none
  _ = news.wait_until(() => {
    work = next()
    work is not none or Board.is_done()
  })

  if tasks.is_canceled() { fail Interrupted {} }
  work
}

fn Job.fetch(self, fetch: Fetch) {
  match fetch {
    :index(mod) => @for_mod(mod, () => {
      listed = source.fetch_index(@sources, @pack.mods[mod].source)
      @check_fit(listed)
      @watch(listed)
      Board.index_arrived(mod, listed)
    })
    :files(mod, index) => @for_mod(mod, () => {
      prefix = "{@game.state.next_run()}-{mod}"
      contents = source.download(@sources, @pack.mods[mod].source, index, @game.folder, prefix)
      @tell(mod, "fetched")
      Board.files_arrived(mod, contents, patch_inputs.find_troubles(@game, @plain_game, index))
    })
  }
}

// This looks at nothing but one index and the plain game, so no order of downloads can change it.
fn Job.check_fit(self, listed: Index) {
  // An unreadable folder stops the install, so it comes before anything that leaves the mod out.
  for _, entry in listed.entries { @plain_game.check_readable(entry.path) }
  for _, entry in listed.entries {
    if not @plain_game.fits(entry.path) {
      fail ModFailure { reason: "{entry.path} doesn't fit the game" }
    }
  }
}

// Notes what the game's files hold as soon as it's known that they have patches, since those may
// not run until after an update.
fn Job.watch(self, listed: Index) {
  for key, entry in listed.entries {
    if entry.action is :patch
        and @plain_game.nodes.get(key) is some(node)
        and node.kind is :file
        and not Watched.knows(node.path)
        and updates.digest_as_scanned(@game.folder, node) is some(found) {
      Watched.add_scanned(node.path, found)
    }
  }
}

fn Job.patch(self, job: PatchJob) {
  // Nothing is stored or passed on as patched unless the patch has accepted its base.
  claim before store.write(_, _, _) { patch.Patch.apply returned _ }
  claim before Board.patch_applied(applied, content) {
    applied == job.pending and (job.made_by_trial() == content or store.write returned content)
  }

  @for_mod(job.pending.mod, () => {
    content = job.made_by_trial() else @apply(job, "patched")
    Board.patch_applied(job.pending, content)
  })
}

fn Job.try_patch(self, job: TrialJob) {
  // The same goes for a trial, which neither fails a mod nor counts as its patch.
  claim before store.write(_, _, _) { patch.Patch.apply returned _ }
  claim before Board.trial_ended(tried, made) {
    tried == job and if made is some(content) { store.write returned content }
  }

  claim Board.mod_failed never called and Board.patch_applied never called

  on_likely_file = PatchJob { pending: job.pending, base: :from_mod(job.base) }
  made: Content? = @apply(on_likely_file, "tried") catch ModFailure { .. } { none }
  Board.trial_ended(job, made)
  news.wake_all()
}

// Stores the patched file, in the patch's own slot with this suffix.
fn Job.apply(self, job: PatchJob, suffix: Str) -> Content {
  // A patch that was read fails its mod only if what it was given is as it was stored.
  claim if fails ModFailure(_) {
    after Job.locate_base(_, _) returned _ { patch_inputs.check(_, _, job) returned _ }
  }

  pending = job.pending
  location = @locate_base(job)
  base = @game.folder.read(location)
  saved = @game.folder.read(store.path_of(pending.patch.slot))
  computed = cores.compute(() => {
    decoded = patch.decode(saved)
    (Frozen.of(decoded.apply(base)), decoded.before)
  }) catch refusal {
    patch_inputs.check(@game, @plain_game, job)
    fail ModFailure { reason: "its patch to {pending.path} {refusal.message}" }
  }

  (patched, before) = computed else fail Interrupted {}
  if job.base is :games_own {
    Watched.add_applied(Applied {
      mod: @pack.mods[pending.mod].name,
      key: pending.key,
      digest: before,
      path_in_game: if game_path.is_in_own_folder(location) { none } else { location },
    })
  }

  content = store.write(@game.folder, "{pending.patch.slot}-{suffix}", add => add(patched))
  @tell(pending.mod, "patched {pending.path}")
  content
}

// Returns where the file that a patch applies to is now, within the game's folder.
fn Job.locate_base(self, job: PatchJob) -> Text {
  claim if job.base is :from_mod(content) { succeeds and result == store.path_of(content.slot) }

  if job.base is :from_mod(content) { return store.path_of(content.slot) }

  // Were this to stop the install, it would race with any other failure that leaves the mod out.
  found = @plain_game.find(job.pending.path) catch Conflict { reason } {
    fail ModFailure { reason }
  }

  match found {
    some(Node { kind: :stored(slot), .. }) => store.path_of(slot)
    some(Node { kind: :file, path, .. }) => path
    else => fail ModFailure { reason: "it patches {job.pending.path}, but there's no such file" }
  }
}

// Does one piece of a mod's work, and deals with the failure of the mod and its add-ons.
fn Job.for_mod<E>(self, mod: Size, work: fn() fails E | ModFailure) {
  work() catch ModFailure { reason } {
    for failed in Board.mod_failed(mod, reason) {
      listed = @pack.mods[failed.mod]
      if not listed.optional {
        fail RequiredModFailed { mod: listed.name, reason: failed.reason }
      }

      @tell(failed.mod, "left out, since {failed.reason}")
    }
  }

  if Board.trouble() is some(reason) { fail Trouble { reason } }
  news.wake_all()
}

fn Job.tell(self, mod: Size, what: Str) {
  if @is_verbose {
    Log.line(system.unquoted_line("{@pack.mods[mod].name}: {what}"))
  }
}
