// The command line. README.md describes the commands.
import cli
import io
import ./patch

// Installs packs of game mods, and rolls them back.
type Command =
  | make_patch(before: cli.File, after: cli.File)  // print a patch that turns one file into another

Command is cli.Cli

fn run(command: Command) {
  match command {
    :make_patch(before, after) => {
      io.write_stdout(patch.between(io.read(before.path()), io.read(after.path())).encode())
    }
  }
}

fn main() -> u8 {
  command = cli.read<Command>("modpack") catch e { return cli.report(e) }
  run(command) catch e { return io.report(1, "modpack: {e}") }
  0
}
