# modpack

Installs a pack of game mods. It fetches the mods at the same time, works out which one supplies each
file, applies their patches, and then switches the whole pack in or leaves the game as it was.

`stet build` writes the program to tmp/main. To try it on a copy of the demo's game:

    cp -r demo/game tmp/game
    tmp/main install demo/winter --game tmp/game
    tmp/main status --game tmp/game
    tmp/main rollback --game tmp/game

`install`, `status` and `rollback` all print who supplied every file:

    Deep Winter: 3 of 4 mods, 4 files
    left out aurora: the download broke off
    Data/Sky.txt      snow, patched by blizzard
    Data/Trees.txt    tall-pines (wins over snow)
    Maps/Glacier.txt  snow
    Settings.ini      (game), patched by snow, blizzard

With `--verbose`, `install` shows the work as it happens. In the demo, blizzard's patch to the sky
waits until aurora has failed, but not for the slow tall-pines. `--jobs N` sets how many fetches run
at once, which is 8 by default.

A second pack takes the place of the first, and each `rollback` goes one setup back. Backups are in
the game's .modpack folder. **After a crash or a power cut, run `status` before you play:** every
command on a game begins by undoing a switch that didn't finish.

If the game is updated during the downloads, in a file that the pack patches or adds, `install` refuses
and leaves the update alone.

The exit code is 0 if the work is done, even with optional mods left out, 1 if it failed, 2 for a
wrong command line, and 3 if it's done but its output was lost. It's 4 if an install or a rollback
is done but a backup went back damaged, even if the output was lost too.

## After a game update
If the game has updated itself while a pack is installed, **add `--updated` to your next `install` or
`rollback`.** Without it, both go back to the old versions of the files that the pack covers.

1. Run `status`, which marks each installed file that has been changed or deleted.
2. Name any that you changed yourself with `--mine PATH`, once for each. The rest count as the update's.
3. Install a pack, the same or another, or roll back to the updated game with no pack:

       tmp/main install demo/winter --game tmp/game --updated --mine settings.ini
       tmp/main rollback --game tmp/game --updated --mine settings.ini

Either prints `updated PATH` or `gone PATH` for each of the update's files, and then the usual report.
A patch that was made for the old version fails its mod. Earlier setups were made for the old game, so
they're all dropped, and after the install one rollback gives the updated plain game. Your own versions
and the game's old ones go to .modpack/kept, and standard error says where. If the command fails,
nothing is taken or dropped. Let the update finish first, since an install is refused if an installed
file changes during the downloads.

There are two limits:
- **An edit can't be told from an update.** A file of yours that `--mine` doesn't name becomes the
  game's own, and the real one is then in .modpack/kept.
- **An update with exactly the pack's bytes goes unseen.** That file still counts as the pack's, so a
  rollback puts the old version in its place, or removes it if the pack added it.

## Making a pack
A pack is a folder with a pack.json, like [the demo's](demo/winter/pack.json). It lists the mods in
priority order, and **a later mod wins**. Each has a `name`, a `source` and perhaps
`"optional": true`. If an optional mod fails it's left out, and if any other does, nothing is installed.
One way to fail is not to fit the game, as with a file where the game has a folder.

An add-on lists the earlier mods that it can't do without in `needs`:

    {"name": "sleds", "source": "sleds", "optional": true, "needs": ["snow"]}

- If snow is left out, sleds fails with `it needs snow, which was left out`, and so on down a chain of
  add-ons. That's a failure like any other, so if an add-on is required, nothing is installed.
- A needed mod that succeeds counts even if later mods replace all its files, and stays in if its add-on fails.
- Spell each name exactly as the pack does. An unknown name, the mod's own or a later mod's gets
  pack.json refused. An empty list means none, and a repeated name counts once.
- Downloads and patches don't wait for a needed mod, so `--verbose` may show work on an add-on that's
  then left out. Any later mod's patch to its files is then judged by the file that's left in their place.

A source is a folder inside the pack's, which stands in for a server:

| In a source | What it is |
|-|-|
| files/PATH | A file to put at PATH in the game |
| patches/PATH.patch | A patch to what the game and the earlier mods leave at PATH |
| source.json | Optional. `index_ms` and `download_ms` delay the list of paths and the files, and `breaks_after_files` makes the download fail |

Letter case is irrelevant in all of those names, and anything else in a source is ignored.

A patch records the SHA-256 digests of the file before and after, and works on any bytes. To make one:

    tmp/main make-patch demo/game/Data/Sky.txt demo/winter/snow/files/data/sky.txt

## How sure it is
NOTES.md has the rules that must always hold, and the finer points.

**Proved, and where each proof stops**
- **Winners.** Each path of a mod that succeeded gets one file, from the last such mod that has it.
  A mod that's left out gives none. Listing and fetching a mod's files, and that the same mods
  succeed in any order of downloads, are only tested.
- **Credit.** A file's supplier is the last mod that succeeded and has it whole. It wins over the
  earlier ones that have the path, and is patched by the later ones, in order. Printing that is only tested.
- **Needs.** No mod is among the installed ones without every mod that it needs. A pack.json is accepted
  only if each name in `needs` is an earlier mod's. That a fair pack is accepted, that no add-on fails
  without cause, and the reasons and exit codes, are only tested.
- **Patches.** The file that a patch is judged by is the winner among exactly the mods before its own,
  or else the game's. It's never from an optional mod that could still fail, and no later download or
  failure changes the choice. A patch may be tried sooner, while a needed mod is undecided. A trial fails
  no mod, and its result is used only if it's on record as made from the chosen file's content. Keeping
  that record, finding the game's own file, and reading any from the disk, are only tested.
- **Rollback.** The plan for a switch takes out every installed file that was found in the game, and
  puts in the other setup's. Each backup goes back to its own path, or stays a backup if that setup
  covers it, so the last rollback returns them all. Whatever is taken out is recorded. Scanning the
  game, telling the pack's file from a second spelling, folders, that no two stored files share a name,
  and that a fair switch isn't refused, are only tested.
- **Damaged backups.** A finished install or rollback gets exit code 4 just if its switch found a damaged
  backup, whether or not its output is lost. Finding them, and that Ctrl-C doesn't change the code, are
  only tested.
- **Updates.** No pack is switched in until the checks for an update during the downloads have passed.
  They pass only if each game file that's on record as patched by a successful mod has been read again,
  and has the digest that it was patched with. Keeping that record, and noticing a file that has
  appeared, are only tested.
- **`--updated`.** Given the list of the update's files, the plan drops every setup. It puts nothing in
  the game but the new pack's files and the backups of paths that weren't updated. Only those backups,
  and files that it takes out of the game, are left for a rollback. Every old backup returns, stays or
  is superseded. A superseded one is marked to be kept unless it has the digest of the update's file,
  and so is a dropped setup's file unless it's as it was installed. An install switches only after two
  lists of the changed files have been found equal. Making those lists before and after the downloads,
  `--mine`, the printed lines, folders, and moving the marked files to .modpack/kept are only tested.
- **Tidying up.** No stored file is deleted while a pack that needs it is on record. One that came from
  the game is deleted only if the records say that it was rolled back, dropped or superseded, so losing a
  record can't cost a backup. Telling which files came from the game is only tested.
- **The journal.** A switch's steps are carried out only after those very steps are saved durably in
  .modpack/journal.json. Carrying them out makes all of their moves and no others, and never
  overwrites or deletes a file. Only then is the planned state saved, in .modpack/state.json. Both
  read back as they were saved, if the disk keeps them. Recovery never undoes a switch that was
  recorded, and undoes any other whose journal is there before it tidies up. That the undoing puts
  everything back is only tested.
- **Paths.** Two paths that differ only in letter case count as one file. No mod's index, and no
  winner, has a path that counts as a .modpack or as inside one, at any depth. That the other
  spellings of .modpack count as that is only tested.

**Checked at run time**
- Every time that a patch is applied, the digests of its input and its output are compared with the
  ones that it records. It's proved that the code that applies a patch can't skip this.
- Every time that a path is respelled to match the game's folders, it's checked to be the same file
  still. The proof about rollback relies on that.
- The program can read only what its command line names, and write only below `--game`.

**Only tested**
- The installed files and the printed report don't depend on the order of downloads, apart from which
  of a mod's faults is named. Generated packs, with random orders and delays, are compared with a
  model that takes one mod after another.
- A patch doesn't wait once its file is certain. In a pack whose mods all succeed, `needs` holds up no
  download or patch, and has no patch applied twice.
- On a disk, rolling back restores every file and removes every added one. Generated series of
  installs and rollbacks, with and without `--updated`, and with a player who changes, deletes and adds
  files in between, are compared with a model after every step. No command in them may destroy a file
  of the game's or the player's.
- A backup that has been changed or damaged is named when it goes back, and so is every missing one.
- Whether a mod fits depends only on the plain game, and no mod can be named (game).
- An unreadable folder stops just the commands that need a path inside it. That's tried on a simulated disk.
- A kill, a power cut, a failing disk, Ctrl-C or a second run leaves one whole setup, once the next
  command has recovered. These are tried at many points of a simulated run. With `--updated`, all but
  Ctrl-C are tried, and so are the rollbacks that follow a kill, a power cut or a failing disk.
- An accented letter is the same as one character or two, and a pack can't read outside its folder.

test/large.py installs 200 mods on a real disk, kills one switch partway, and carries the pack across an
update. At 20 times that size (4,000 mods and 150,000 files) an install took about 30 seconds, and 40
after an update of 29,000 files. Giving every mod `needs` made a plain install no slower. test/add_ons.py
installs a chain of 1,000 add-ons, and then has their base break off.
