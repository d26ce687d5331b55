// Tells the player of something that doesn't stop the command.
import system

// Writes one line to standard error. It's escaped, since it may have a stranger's file name in it.
pub fn warn(message: Str) { Log.line("modpack: {system.unquoted_line(message)}") }
