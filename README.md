# modpack

modpack installs a pack of mods into a game, and takes it out again. A *mod* changes a game by adding
files, replacing them or patching them, where a *patch* is an edit to one exact version of a file.
A *pack* is a list of mods that players share.

The program fetches a pack's mods at the same time, works out which one supplies each file, and applies
their patches. Then it puts the whole pack in, or leaves the game as it was. It keeps a backup of every
file that it covers, in a folder named .modpack inside the game. For now the mods are fetched from
folders in the pack, which stand in for servers.

## Installing a pack
Run these examples in order, from the top of this project. They build the program as tmp/main, and
install the demo's pack into a copy of the demo's game:

    stet build
    rm -rf tmp/game && cp -r demo/game tmp/game
    tmp/main install demo/winter --game tmp/game

The report says who supplied each file. The mod aurora is optional, so the install goes on without it:

    Deep Winter: 3 of 4 mods, 4 files
    left out aurora: the download broke off
    Data/Sky.txt      snow, patched by blizzard
    Data/Trees.txt    tall-pines (wins over snow)
    Maps/Glacier.txt  snow
    Settings.ini      (game), patched by snow, blizzard

`status` prints that report again, and `rollback` takes the pack out:

    tmp/main status --game tmp/game
    tmp/main rollback --game tmp/game

A *setup* is the game with one pack in it, or the *plain game* with none. A second pack takes the place
of the first, and each `rollback` goes one setup back. Moving the files from one setup to another is
called a *switch*. **After a crash or a power cut, run `status` before you play,** since every command on
a game begins by undoing a switch that didn't finish.

With `--verbose`, `install` shows the work as it happens. In the demo, blizzard's patch to the sky
waits until aurora has failed, but not for the slow tall-pines. `--jobs N` sets how many fetches run
at once, which is 8 by default.

| Exit code | What it means |
|-|-|
| 0 | The work is done, even if optional mods were left out. |
| 1 | The command failed. |
| 2 | The command line was wrong. |
| 3 | The work is done, but its output was lost. |
| 4 | The switch is done, but a backup went back damaged. You get this even if the output was lost too. |

## After a game update
If the game has updated itself while a pack is installed, **add `--updated` to your next `install` or
`rollback`.** Without it, both go back to the old versions of the files that the pack covers.

To try it, install the pack again. Then rewrite the trees as an update would, and edit the settings yourself:

    tmp/main install demo/winter --game tmp/game
    echo "birches" > tmp/game/Data/Trees.txt
    echo "sleds = 2" >> tmp/game/Settings.ini

`status` marks each installed file that has been changed or deleted. Name your own changes with
`--mine PATH`, once for each, and the rest count as the update's. You can install the same pack or another:

    tmp/main status --game tmp/game
    tmp/main install demo/winter --game tmp/game --updated --mine settings.ini

After the next update, you might prefer to go back to the updated game with no pack:

    echo "birches and elms" > tmp/game/Data/Trees.txt
    tmp/main rollback --game tmp/game --updated

Either command prints `updated PATH` or `gone PATH` for each of the update's files, and then the usual
report. A patch that was made for the old version fails its mod. Earlier setups were made for the old
game, so they're all dropped, and after the install one rollback gives the updated plain game. Your own
versions and the game's old ones go to .modpack/kept, and standard error says where. A command that's
refused takes and drops nothing.

Two refusals protect an update:
- An install is refused if the game is updated during the downloads, in a file that the pack patches or
  adds. The installed pack's files are different. With `--updated`, a change to any of them refuses the
  install. Without it, the changed file is set aside with a warning, and the install goes on.
- A plain rollback is refused if it would bring back a pack that patched a file which has since been
  updated or deleted. Use `rollback --updated`, or a new install. Where the installed pack covers that
  path, the rollback succeeds with a warning.

## After a kill or a crash
The next command undoes the unfinished switch, by the *journal* of moves that the switch saved first.
Whatever has been written or deleted in the game since then stays that way, as if the switch had never
begun, and the file that it displaced goes to .modpack/kept. So if the game has updated itself, go on as above.

If a file that has to go back is missing or damaged, or there's no telling whether one was deleted from
the game or lost from .modpack, every command exits with 1, changes nothing and names the paths.
You then have two ways on:
- Put each file back at the place in .modpack/store that's named, and try again.
- Or add `--anyway` to `status`. A missing file then counts as deleted, and a damaged one goes back as
  it is. A launcher's repair can then replace the game's own.

## Making a pack
A pack is a folder with a pack.json, like [the demo's](demo/winter/pack.json). It lists the mods in
priority order, and **a later mod wins**. Each has a `name`, a `source` and perhaps
`"optional": true`. If an optional mod fails it's left out, and if any other does, nothing is installed.
One way to fail is not to fit the game, as with a file where the game has a folder.

An *add-on* is a mod that can't do without some earlier ones. It lists those in `needs`:

    {"name": "sleds", "source": "sleds", "optional": true, "needs": ["snow"]}

- If snow is left out, sleds fails with `it needs snow, which was left out`, and so on down a chain of
  add-ons. That's a failure like any other, so if an add-on is required, nothing is installed.
- A needed mod that succeeds counts even if later mods replace all its files, and stays in if its add-on fails.
- Spell each name exactly as the pack does. An unknown name, the mod's own or a later mod's gets
  pack.json refused. An empty list means none, and a repeated name counts once.
- Downloads and patches don't wait for a needed mod, so `--verbose` may show work on an add-on that's
  then left out. Any later mod's patch to its files is then judged by the file that's left in their place.

A source is a folder inside the pack's, which stands in for a server:

| In a source | What it is |
|-|-|
| files/PATH | A file to put at PATH in the game |
| patches/PATH.patch | A patch to what the game and the earlier mods leave at PATH |
| source.json | Optional. `index_ms` and `download_ms` delay the list of paths and the files, and `breaks_after_files` makes the download fail |

Letter case is irrelevant in all of those names, and anything else in a source is ignored, even in patches/.
A link in files/ or patches/ fails its mod.

A patch records the SHA-256 digests of the file before and after, and works on any bytes. To make one:

    tmp/main make-patch demo/game/Data/Sky.txt demo/winter/snow/files/data/sky.txt

## Known limits
**Updates and your own edits**
- If the game's whole folder is replaced during the downloads, the pack goes into the old folder, and
  the install reports success.
- `--updated` can't see an update that a plain install has already set aside. The old version stays the
  game's own, and the new one goes to .modpack/kept.
- An edit can't be told from an update. A file of yours that `--mine` doesn't name becomes the game's
  own, and the real one goes to .modpack/kept.
- An update with exactly the pack's bytes goes unseen. A rollback puts the old version in its place, or
  removes it if the pack added it, and keeps no copy.
- An update that writes A beside the pack's a goes unseen, and a rollback puts the old a beside it.
  One that gives a folder a new name takes the pack's files along, and they stay in the game.
- A rollback repeats an old deletion. If you deleted one of a pack's files, and made your own there
  under the next pack, going back to the first takes yours out with no warning, until the next rollback.
- The game itself isn't locked out, so it shouldn't be running or updating during a switch.

**Disks and crashes**
- On a failing disk, a switch can exit with 1 though it's done, so run `status` before trying again.
- A full disk blocks a rollback, which has to save its journal first. On a nearly full disk, as with an
  update during the downloads, the order of the downloads can decide whether an install is stopped.
- After a kill, an edit or a deletion of a file that the switch had put in counts as a change to the
  previous setup, even if that's the plain game. The deletion of a file that was out of the game just
  then goes unseen, and so do an update with the switch's own bytes and a rename beyond letter case.
- If a record in .modpack is lost or damaged, commands are refused until you put it back, or move
  .modpack out of the game and install the game afresh. But nothing notices if all of .modpack is
  deleted, or the journal of a switch that had taken nothing out.
- One missing backup, or one folder that's been moved behind a link, blocks the whole rollback.
- Clutter in .modpack can block every command, and the message names it. Examples are a stray folder in
  .modpack/store, and a link or a locked folder at .modpack/kept once there's a file to keep.
- A backup is checked only when it goes back, or a mod patches its path. Records from earlier versions
  of this program may lack the digests that show damage or an outdated patch.
- The whole game has to be on one disk, and the files that a switch moves have to be readable.
- A backup loses its folder's privacy, since .modpack/store has the usual permissions.
- A game inside another has separate records. If both cover one file, roll them back in the reverse
  order, or a mod's file stays in the game and the game's own goes to .modpack/kept.

**Packs**
- A source has no checksums. A file that's cut short there is installed as it is, and one that's added
  after its list of paths was fetched is missed. Nor is a download checked again before it goes in.
- A download has no time limit, and the install waits for one that has begun, even if its mod is left out.
- `needs` can hold up a patch, if an earlier patch to the same path doesn't fit an undecided add-on's file.
- Two mods that succeeded stop the whole install if one has a file where the other needs a folder, even
  if they're optional. Both are named.
- A program or a script that a mod adds isn't executable.
- A mod can pass for the game in the report, by a name such as `(game), patched by x`.
- Letter case goes by Unicode's usual pairs of letters, so ß isn't SS, and the Turkish ı isn't I.
- A file that's patched is held in memory, about three times over. Each patch's result takes up room on
  the disk until the install ends.

## What is proved
An install chooses each path's file, plans a switch and carries that out. A rollback does the last two.
Each stage is proved by itself, for whatever it's given. NOTES.md has the rules in full.

- **Winners.** Each path gets one file, from the last mod that succeeded and has it, and is credited to
  the right mods. A mod that's left out gives no file, and no mod is chosen without every mod that it needs.
- **Paths.** Paths that differ only in letter case are one file, and no mod has a path in .modpack.
- **Patches.** A patch's file is chosen from what the mods before its own leave, or else is the game's.
  No later download or failure changes that choice.
- **Plans.** A plan takes out every installed file that was found in the game, and puts in the other
  setup's. Each backup goes back to its own path or stays a backup, and the last rollback's plan returns
  them all.
- **Updates.** A plan that's given an update's files drops every earlier setup, and never brings back
  the old backup of an updated path.
- **Switches.** The journal is saved before any of its moves, and the switch is recorded as done only
  after all of them. None of those moves overwrites a file. Recovery never undoes a switch that's
  recorded as done.
- **Tidying up.** Clearing out .modpack deletes no stored file that the records say a rollback needs.

Three more things are checked on every call, and the proofs rely on that. A patch's input and output
have the digests that it records. Every mod has succeeded or been left out before the winners are chosen.
A path that's respelled to match the game is still the same file. As it runs, the program can also read
only what its command line names, and write only below `--game`.

## What is only tested
Everything else is only tested. That includes handing each stage the right things, reading the game and
the mods, making and removing folders, all that's printed, and that a sound pack isn't refused.
These are the main promises that rest on tests:

- The same mods succeed, and the same files are installed, in any order of downloads. Generated packs
  are compared with a model that takes one mod after another.
- A patch doesn't wait once its file is certain.
- On a disk, rolling back restores every file, removes every added one and destroys none of yours.
  Generated series of commands and edits, with and without `--updated`, are compared with a model.
- Updates, your edits and damaged or missing backups are noticed, and the right files go to .modpack/kept.
- Trouble with one of the game's files is never blamed on a mod.
- A kill, a power cut, a failing disk, Ctrl-C or a second run leaves one whole setup, once the next
  command has recovered. If files are changed or lost in between, it may give a refusal whose ways on
  work. These are tried on a simulated machine, and a real power cut hasn't been tried.
- A pack can't read outside its folder, or reach .modpack by another spelling.

The tests in src/end_to_end/ run the whole program on that simulated machine, with a file for each
subject. The scripts in test/ use a real disk. test/large.py installs 200 mods, kills one switch partway,
and carries the pack across an update. At 20 times that size (4,000 mods and 150,000 files) an install
took about 30 seconds, and 40 after an update of 29,000 files. test/add_ons.py installs a chain of 1,000
add-ons, and then has their base break off.
