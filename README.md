# modpack

Installs a pack of game mods. It fetches the mods at the same time, works out which one supplies each
file, applies their patches, and then switches the whole pack in or leaves the game as it was.

`stet build` writes the program to tmp/main. To try it on a copy of the demo's game:

    cp -r demo/game tmp/game
    tmp/main install demo/winter --game tmp/game
    tmp/main status --game tmp/game
    tmp/main rollback --game tmp/game

`install`, `status` and `rollback` all print who supplied every file:

    Deep Winter: 3 of 4 mods, 4 files
    left out aurora: the download broke off
    Data/Sky.txt      snow, patched by blizzard
    Data/Trees.txt    tall-pines (wins over snow)
    Maps/Glacier.txt  snow
    Settings.ini      (game), patched by snow, blizzard

With `--verbose`, `install` shows the work as it happens. In the demo, blizzard's patch to the sky
waits until aurora has failed, but not for the slow tall-pines. `--jobs N` sets how many fetches run
at once, which is 8 by default.

A second pack takes the place of the first, and each `rollback` goes one setup back. Backups are in
the game's .modpack folder. **After a crash or a power cut, run `status` before you play:** every
command on a game begins by undoing a switch that didn't finish.

If the game is updated during the downloads, in a file that the pack patches or adds, `install` refuses
and leaves the update alone. The exception is a file of the pack that's already installed: without
`--updated`, a change to that is set aside with a warning, and the install goes on.

A plain `rollback` is refused if it would bring back a pack that patched a file which has since been
updated or deleted, unless the installed pack covers that path. Use `rollback --updated`, or a new install.

The exit code is 0 if the work is done, even with optional mods left out, 1 if it failed, 2 for a
wrong command line, and 3 if it's done but its output was lost. It's 4 if an install or a rollback
is done but a backup went back damaged, even if the output was lost too.

## After a game update
If the game has updated itself while a pack is installed, **add `--updated` to your next `install` or
`rollback`.** Without it, both go back to the old versions of the files that the pack covers.

1. Run `status`, which marks each installed file that has been changed or deleted.
2. Name any that you changed yourself with `--mine PATH`, once for each. The rest count as the update's.
3. Install a pack, the same or another, or roll back to the updated game with no pack:

       tmp/main install demo/winter --game tmp/game --updated --mine settings.ini
       tmp/main rollback --game tmp/game --updated --mine settings.ini

Either prints `updated PATH` or `gone PATH` for each of the update's files, and then the usual report.
A patch that was made for the old version fails its mod. Earlier setups were made for the old game, so
they're all dropped, and after the install one rollback gives the updated plain game. Your own versions
and the game's old ones go to .modpack/kept, and standard error says where. If the command fails,
nothing is taken or dropped. Let the update finish first, since an install is refused if an installed
file changes during the downloads.

There are two limits:
- **An edit can't be told from an update.** A file of yours that `--mine` doesn't name becomes the
  game's own, and the real one is then in .modpack/kept.
- **An update with exactly the pack's bytes goes unseen.** That file still counts as the pack's, so a
  rollback puts the old version in its place, or removes it if the pack added it.

## After a kill or a crash
The next command undoes the unfinished switch. Whatever has been written or deleted in the game since then
stays that way, as if the switch had never begun, and the file that it displaced goes to .modpack/kept.
So if the game has updated itself, go on as above.

If a file that has to go back is missing or damaged, or there's no telling whether one was deleted from
the game or lost from .modpack, every command exits with 1, changes nothing and names the paths. Then either:
- Put each file back at the place in .modpack/store that's named, and try again.
- Or run `status --anyway`, with your `--game`. A missing file then counts as deleted, and a damaged one
  goes back as it is. A launcher's repair can then replace the game's own.

The limits are:
- **An edit can't be told from an update here either.** If you edit or delete a file that the killed switch
  had put in, that counts as a change to the previous setup, even if that's the plain game.
- **Some changes go unseen:** an update with exactly the switch's bytes, the deletion of a file that was out
  of the game just then, and a rename that changes more than letter case, which takes the pack's files along.
- **It needs its records.** If one is lost or damaged, commands are refused until you put it back, or move
  .modpack out of the game and install the game afresh. But nothing notices if all of .modpack is deleted,
  or the journal of a switch that had taken nothing out.

## Making a pack
A pack is a folder with a pack.json, like [the demo's](demo/winter/pack.json). It lists the mods in
priority order, and **a later mod wins**. Each has a `name`, a `source` and perhaps
`"optional": true`. If an optional mod fails it's left out, and if any other does, nothing is installed.
One way to fail is not to fit the game, as with a file where the game has a folder.

An add-on lists the earlier mods that it can't do without in `needs`:

    {"name": "sleds", "source": "sleds", "optional": true, "needs": ["snow"]}

- If snow is left out, sleds fails with `it needs snow, which was left out`, and so on down a chain of
  add-ons. That's a failure like any other, so if an add-on is required, nothing is installed.
- A needed mod that succeeds counts even if later mods replace all its files, and stays in if its add-on fails.
- Spell each name exactly as the pack does. An unknown name, the mod's own or a later mod's gets
  pack.json refused. An empty list means none, and a repeated name counts once.
- Downloads and patches don't wait for a needed mod, so `--verbose` may show work on an add-on that's
  then left out. Any later mod's patch to its files is then judged by the file that's left in their place.

A source is a folder inside the pack's, which stands in for a server:

| In a source | What it is |
|-|-|
| files/PATH | A file to put at PATH in the game |
| patches/PATH.patch | A patch to what the game and the earlier mods leave at PATH |
| source.json | Optional. `index_ms` and `download_ms` delay the list of paths and the files, and `breaks_after_files` makes the download fail |

Letter case is irrelevant in all of those names, and anything else in a source is ignored, even in patches/.
A link in files/ or patches/ fails its mod.

A patch records the SHA-256 digests of the file before and after, and works on any bytes. To make one:

    tmp/main make-patch demo/game/Data/Sky.txt demo/winter/snow/files/data/sky.txt

## How sure it is
NOTES.md has the rules that must always hold, and the finer points.

**Proved, and where each proof stops**

An install chooses each path's file, plans a *switch*, which moves files between the game and .modpack,
and carries that out. A rollback does the last two. Each stage is proved by itself. That a command hands
each stage the right things is only tested, and so are reading the game and the mods, making and removing
folders, moving files to .modpack/kept, and all that's printed. So is that a sound pack, mod or switch
isn't refused. REVIEWS.md lists bugs that have been found outside the proofs.

- **Winners.** Each path of a mod that succeeded gets one file, from the last such mod that has it.
  A mod that's left out gives none. That the same mods succeed in any order of downloads is only tested.
- **Credit.** A file's supplier is the last mod that succeeded and has it whole. It wins over the
  earlier ones that have the path, and is patched by the later ones, in order.
- **Needs.** No mod is chosen for an install without every mod that it needs. A pack.json is accepted
  only if each name in `needs` is an earlier mod's. The exit codes are only tested.
- **Patches.** A patch is judged by the file that the mods before its own leave, or else by the game's.
  That file is never from an optional mod that could still fail, and no later download or failure changes
  the choice. A patch may be tried early, while a needed mod is undecided, but that try can't fail its mod.
  Its result is used only if it was noted as made from the same content. Noting that correctly, and
  finding the game's own file, are only tested. No patch is run on a file of the game's that was noted as
  damaged or unreadable. Noting those, and stopping the install for one, are only tested.
- **Rollback.** The plan for a switch takes out every installed file that was found in the game, and
  puts in the other setup's. Whatever it takes out is recorded. Each backup goes back to its own path, or
  stays a backup if the other setup covers it, so the last rollback returns them all. That a name comes
  back in its old letter case, that the pack's file is told from a second spelling, and that no two
  stored files share a name, are only tested. A plain rollback goes ahead only if each file of the game's
  that the returning pack is recorded as patching has been read again and is unchanged, or the installed pack
  covers it. Recording those is only tested.
- **Damaged backups.** A finished install or rollback exits with 4 if its switch found a damaged backup,
  and never otherwise, even if its output is lost. Finding the damage, and that Ctrl-C doesn't change the
  code, are only tested. A backup is checked only when it goes back, or a mod patches its path.
- **Updates during the downloads.** No pack is switched in until the checks for an update have passed.
  They pass only if each game file that was noted as patched by a successful mod is read again, and is
  unchanged. Noting those files, and noticing one that has appeared, are only tested. This leaves out the
  files that an installed pack already covers: without `--updated`, an update to one is set aside with a
  warning, and the patch is applied to the old version.
- **`--updated`.** Given the list of the update's files, the plan drops every earlier setup. It never puts
  back the old backup of an updated path, or leaves it for a later rollback. That backup is marked for
  .modpack/kept unless the update's file has the same bytes, and so is any changed file of a dropped
  setup. Every other backup goes back or stays a backup. An install over a pack goes ahead only if the
  lists of changed files from before and after the downloads are the same. Making all of those lists,
  and `--mine`, are only tested.
- **Tidying up.** Clearing out .modpack deletes no stored file that a pack on record needs. It deletes one
  that came from the game only if the records say that it's finished with, so a lost record doesn't get a
  backup cleared out. That a file you edited is noticed and kept first is only tested.
- **The journal.** A switch's steps are saved durably in .modpack/journal.json before any is carried out.
  Carrying them out makes all of their moves and no others, and never overwrites or deletes a file. Only
  then is the switch recorded as done, in .modpack/state.json. Both files read back as they were saved,
  if the disk keeps them. The next command never undoes a switch that's recorded as done, and undoes any
  other whose journal is there before it tidies up. If the undo finds a loss, it changes nothing, unless
  it's been told to go on. Finding the losses, that the moves survive a power cut, and that undoing puts
  everything back and loses nothing, are only tested.
- **Paths.** Two paths that differ only in letter case count as one file. That goes by Unicode's usual
  pairs of letters, so ß isn't SS, and the Turkish ı isn't I. No mod can supply or patch anything named
  .modpack or inside one, at any depth. That this catches other spellings, such as .ModPack, is only tested.

**Checked at run time**
- Every time that a patch is applied, the digests of its input and its output are compared with the
  ones that it records. It's proved that no patched file is stored until that check has passed. That
  the stored bytes are the checked ones is only tested.
- Every time that the winners are chosen, it's checked that each required mod has succeeded and no
  optional one is undecided. The proofs about winners, credit and needs rely on that.
- Every time that a path is respelled to match the game's folders, it's checked to be the same file
  still. The proof about rollback relies on that.
- The program can read only what its command line names, and write only below `--game`.

**Only tested**
- The installed files and the printed report don't depend on the order of downloads, apart from which
  of a mod's faults is named. Generated packs, with random orders and delays, are compared with a
  model that takes one mod after another.
- A patch doesn't wait once its file is certain. In a pack whose mods all succeed, `needs` holds up no
  download or patch, and has no patch applied twice.
- On a disk, rolling back restores every file and removes every added one. Generated series of
  installs and rollbacks, with and without `--updated`, and with a player who changes, deletes and adds
  files in between, are compared with a model after every step. No command in them may destroy a file
  of the game's or the player's.
- A backup that has been changed or damaged is named when it goes back, and so is every missing one.
- Trouble with a file that a patch needs is never blamed on a mod, and no order of downloads decides
  whether it stops the install. Generated packs are compared with the model, with such a file damaged,
  missing or unreadable.
- Whether a mod fits depends only on the plain game, and no mod can be named (game).
- An unreadable folder stops just the commands that need a path inside it. That's tried on a simulated disk.
- A kill, a power cut, a failing disk, Ctrl-C or a second run leaves one whole setup, once the next
  command has recovered. These are tried at many points of a simulated run. With `--updated`, all but
  Ctrl-C are tried, and so are the rollbacks that follow a kill, a power cut or a failing disk.
- After a kill, files are written, deleted and recased in the game, and lost or damaged in .modpack/store,
  in generated mixes. The next command has to give the previous setup with just the game's changes, or a
  refusal whose ways on work.
- An accented letter is the same as one character or two, and a pack can't read outside its folder.

test/large.py installs 200 mods on a real disk, kills one switch partway, and carries the pack across an
update. At 20 times that size (4,000 mods and 150,000 files) an install took about 30 seconds, and 40
after an update of 29,000 files. Giving every mod `needs` made a plain install no slower. test/add_ons.py
installs a chain of 1,000 add-ons, and then has their base break off.
