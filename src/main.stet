// The command line. README.md describes the commands.
import cli
import io
import sockets
import tasks
import ./commands { AfterUpdate, Outcome }
import ./game
import ./journal
import ./patch

// No command can carry out a switch without going through its journal.
claim never uses journal.carry_out except [game.commit]

// Installs packs of game mods, and rolls them back.
type Command =
  | install(pack: cli.File, Install)               // switch a pack in, in place of any other
  | rollback(Rollback)                             // go back to the setup before the last install
  | status(Status)                                 // report who supplied each installed file
  | make_patch(before: cli.File, after: cli.File)  // print a patch that turns one file into another

type Jobs = Int where it >= 1

data Install {
  game: cli.File,    // the game's folder
  jobs: Jobs = 8,    // how many fetches may run at once
  verbose: Bool,     // say what happens to each mod, as it happens
  updated: Bool,     // the game has been updated, so build on its new files and drop every setup
  mine: List<Text>,  // an installed file that you changed yourself, and the update didn't
}

data Rollback {
  game: cli.File,    // the game's folder
  updated: Bool,     // the game has been updated, so keep its new files and drop every setup
  mine: List<Text>,  // an installed file that you changed yourself, and the update didn't
}

data Status {
  game: cli.File,  // the game's folder
  anyway: Bool,    // undo an unfinished switch though files that it needs are missing or damaged
}

Command is cli.Cli
Rollback is cli.Cli { game as "--game DIR", mine as "--mine PATH" }
Status is cli.Cli { game as "--game DIR" }

Install is cli.Cli {
  game as "--game DIR", jobs as "-j --jobs N", verbose as "-v --verbose", mine as "--mine PATH"
}

// The switch is done, but a backup went back damaged.
const damaged_exit_code: u8 = 4

fn run(command: Command) -> Outcome {
  output = match command {
    :install(pack, options) => {
      said = after_update(options.updated, options.mine)
      return commands.install(pack.path(), options.game.path(), options.jobs, options.verbose, said)
    }
    :rollback(options) => {
      return commands.roll_back(options.game.path(), after_update(options.updated, options.mine))
    }
    :status(options) => commands.status(options.game.path(), options.anyway)
    :make_patch(before, after) => {
      patch.between(io.read(before.path()), io.read(after.path())).encode()
    }
  }

  Outcome { output }
}

fn after_update(is_updated: Bool, mine: [Text]) -> AfterUpdate? {
  if is_updated { AfterUpdate { mine } } else { none }
}

// Runs the command, prints its output or its failure, and returns the exit code.
fn respond(command: Command) -> u8 {
  // Lost output never hides a damaged backup, and an intact switch is never said to have one.
  claim every commands.install returned done { (result == 4) == done.has_damaged_backup }
  claim every commands.roll_back returned done { (result == 4) == done.has_damaged_backup }

  outcome = run(command) catch e { return io.report(1, "modpack: {e}") }
  exit_code = print(outcome.output)
  if outcome.has_damaged_backup { damaged_exit_code } else { exit_code }
}

fn print(output: Str) -> u8 {
  // The work may have taken long after a signal, and the player still has to hear that it's done.
  tasks.uncanceled(forever, () => io.write_stdout(output)) catch e {
    return io.report(3, "modpack: the work is done, but its output was lost: {e}")
  }

  0
}

// As a `where` on the options, this would hide from the check of the limits that `game` is --game.
fn has_stray_mine(command: Command) -> Bool {
  match command {
    :install(_, options) => not options.updated and not options.mine.is_empty()
    :rollback(options) => not options.updated and not options.mine.is_empty()
    :status(_) | :make_patch(_, _) => false
  }
}

fn main() -> u8 {
  command = cli.read<Command>("modpack") catch e { return cli.report(e) }
  if has_stray_mine(command) {
    return cli.report(cli.invalid("modpack", "--mine needs --updated"))
  }

  // A signal stops the downloads, but a switch that has begun is finished. A second Ctrl-C kills.
  (exit_code, received) = sockets.until_signal([:int, :term, :hup], forever, () => respond(command))
  if received is some(signal) and exit_code != 0 and exit_code != damaged_exit_code {
    Signals.exit_with_signal(signal)
  }

  exit_code
}
