import ./digest
import ./index { Entry }
import ./model { ModSketch, Outcome, Sketch, World }
import ./setup

// In these tests, a slot's name is the text that it holds.
fn holding(text: Str) -> Content { Content { slot: text, digest: digest.of(text) } }

type Work = fetch(Fetch) | patch(PatchJob)

// Does one piece of work as the world says that it goes. Returns its mod if it failed.
fn Resolver.finish(edit self, world: World, work: Work) -> Size? {
  match work {
    :fetch(:index(mod)) => {
      if world.mods[mod].outage is :no_index or world.mods[mod].stray is not none { return mod }
      @index_arrived(mod, Index.new(world.mods[mod].items.map(item => Entry {
        path: item.path,
        action: if item.expects is none { :supply } else { :patch },
        location: item.path,
      })))
    }
    :fetch(:files(mod, _)) => {
      if world.mods[mod].outage is :no_files { return mod }
      items = world.mods[mod].items
      @files_arrived(mod, Map.of(items, item => (game_path.key(item.path), holding(item.leaves))))
    }
    :patch(job) => {
      item = world.mods[job.pending.mod].items.first_where(item => item.path == job.pending.path)
        else panic("a job is for one of its mod's items")
      base: Text? = match job.base {
        :games_own => model.games_own(item.place)
        :from_mod(content) => content.slot
      }

      if base != item.expects { return job.pending.mod }
      @patch_applied(job.pending, job.pending.patch)
    }
  }

  none
}

// No patch is still waiting although its file is certain.
fn Resolver.nothing_waits_in_vain(self) -> Bool {
  @parked.all(by_key => by_key.all((key, waiting) => waiting.all(pending => {
    progress.underlying(@mods[..pending.mod], key) is :depends_on(_)
  })))
}

fn compare_with_model(sketch: [ModSketch], picks: [u8; 32]) {
  world = model.world_of(sketch)
  mods = world.mods.map(mod => pack.Mod {
    name: mod.name,
    source: "x",
    optional: mod.is_optional,
    needs: mod.needs,
  })

  the_pack = Pack { name: "p", mods }
  var resolver = Resolver.new(the_pack), running = List<Work>(), turn = 0
  loop {
    while resolver.next_fetch() is some(fetch) { running.push(:fetch(fetch)) }
    while resolver.next_patch() is some(job) { running.push(:patch(job)) }
    expect resolver.nothing_waits_in_vain()
    if running.is_empty() { break }

    work = running.remove(Int(picks[turn]) % running.size)
    turn += 1
    failed = resolver.finish(world, work) else continue
    if resolver.mod_failed(failed, "failed").any(each => not mods[each.mod].optional) {
      expect not world.succeeds
      return
    }
  }

  expect world.succeeds and resolver.is_done()
  chosen = setup.of(the_pack, resolver.mods)
  expect chosen.left_out.map(left_out => left_out.mod) == world.left_out.keys()
  expect chosen.files.size == world.files.size
  for file in chosen.files {
    expected = Outcome {
      text: file.slot else "",
      supplier: file.credit.supplier,
      patched_by: file.credit.patched_by,
      wins_over: file.credit.overridden,
    }

    expect file.digest == digest.of(expected.text)
    expect world.files.any((place, outcome) => {
      place.lower == file.path.lower_ascii() and outcome == expected
    })
  }
}

test "work that ends in any order gives what the model does" (sketch: Sketch, picks: [u8; 32]) {
  compare_with_model(model.without_needs(sketch), picks)
  compare_with_model(sketch, picks)
}
