import ./digest
import ./index { Entry }
import ./model { Change, ModSketch, Outcome, Sketch, Touch, World }

// In these tests, a slot's name is the text that it holds.
fn holding(text: Str) -> Content { Content { slot: text, digest: digest.of(text) } }

type Work = fetch(Fetch) | patch(PatchJob) | trial(TrialJob)

// Does one piece of work as the world says that it goes. Returns its mod if it failed.
fn Resolver.finish(edit self, world: World, work: Work) -> Size? {
  match work {
    :fetch(:index(mod)) => {
      if world.mods[mod].outage is :no_index or world.mods[mod].stray is not none { return mod }
      @index_arrived(mod, Index.new(world.mods[mod].items.map(item => Entry {
        path: item.path,
        action: if item.expects is none { :supply } else { :patch },
        location: item.path,
      })))
    }
    :fetch(:files(mod, _)) => {
      if world.mods[mod].outage is :no_files { return mod }
      items = world.mods[mod].items
      @files_arrived(mod, Map.of(items, item => (game_path.key(item.path), holding(item.leaves))))
    }
    :patch(job) => {
      content =
        (job.made_by_trial() else apply(world, job.pending, job.base)) else return job.pending.mod
      @patch_applied(job.pending, content)
    }
    :trial(job) => @trial_ended(job, apply(world, job.pending, :from_mod(job.base)))
  }

  none
}

fn apply(world: World, pending: Pending, base: Base) -> Content? {
  item = world.mods[pending.mod].items.first_where(item => item.path == pending.path)
    else panic("a job is for one of its mod's items")
  text: Text? = match base {
    :games_own => model.games_own(item.place)
    :from_mod(content) => content.slot
  }

  if text == item.expects { pending.patch } else { none }
}

fn Resolver.start_all(edit self) -> List<Work> {
  var started = List<Work>()
  while @next_fetch() is some(fetch) { started.push(:fetch(fetch)) }
  while @next_patch() is some(job) { started.push(:patch(job)) }
  while @next_trial() is some(job) { started.push(:trial(job)) }
  started
}

fn pack_of(world: World) -> Pack {
  mods = world.mods.map(mod => pack.Mod {
    name: mod.name,
    source: "x",
    optional: mod.is_optional,
    needs: mod.needs,
  })

  Pack { name: "p", mods }
}

// No patch is still waiting although its file is certain.
fn Resolver.nothing_waits_in_vain(self) -> Bool {
  @parked.all(by_key => by_key.all((key, waiting) => waiting.all(pending => {
    progress.underlying(@mods[..pending.mod], key) is :depends_on(_)
  })))
}

fn compare_with_model(sketch: [ModSketch], picks: [u8; 32]) {
  world = model.world_of(sketch)
  the_pack = pack_of(world)
  var resolver = Resolver.new(the_pack), running = List<Work>(), turn = 0
  loop {
    running += resolver.start_all()
    expect resolver.nothing_waits_in_vain()
    if running.is_empty() { break }

    work = running.remove(Int(picks[turn % picks.size]) % running.size)
    turn += 1
    failed = resolver.finish(world, work) else continue
    if resolver.mod_failed(failed, "failed").any(each => not the_pack.mods[each.mod].optional) {
      expect not world.succeeds
      return
    }
  }

  expect world.succeeds and resolver.is_done()
  chosen = resolver.outcome()
  expect chosen.left_out.map(left_out => left_out.mod) == world.left_out.keys()
  expect chosen.files.size == world.files.size
  for file in chosen.files {
    expected = Outcome {
      text: file.slot else "",
      supplier: file.credit.supplier,
      patched_by: file.credit.patched_by,
      wins_over: file.credit.overridden,
    }

    expect file.digest == digest.of(expected.text)
    expect world.files.any((place, outcome) => {
      place.lower == file.path.lower_ascii() and outcome == expected
    })
  }
}

test "work that ends in any order gives what the model does" (sketch: Sketch, picks: [u8; 32]) {
  compare_with_model(model.without_needs(sketch), picks)
  compare_with_model(sketch, picks)
  compare_with_model(model.without_faults(sketch), picks)
}

// Does all the work that can be done while one download hangs. Returns the files that patches made.
fn patched_without(sketch: [ModSketch], slow: Int) -> List<Text> {
  world = model.world_of(sketch)
  var resolver = Resolver.new(pack_of(world)), made = List<Text>()
  loop {
    started = resolver.start_all()
    if started.is_empty() { return made.sorted() }
    for work in started {
      match work {
        :fetch(fetch) => if fetch is :files(mod, _) and mod == slow { continue }
        :patch(job) => if job.made_by_trial() is none { made.push(job.pending.patch.slot) }
        :trial(job) => made.push(job.pending.patch.slot)
      }

      failed = resolver.finish(world, work)
      expect failed is none
    }
  }
}

test "in a sound pack, needs hold up no patch, and have none made twice" (sketch: Sketch) {
  sound = model.without_faults(sketch)
  for slow in 0..sound.size {
    made = patched_without(sound, slow)
    expect patched_without(model.without_needs(sound), slow).all(file => made.has(file))
    expect Set.of(made).size == made.size
  }
}
