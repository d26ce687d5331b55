// The report of who supplied every file.
import printf
import unicode
import ./changes { Changes }
import ./pack
import ./setup { Credit, Setup }

// `altered` has the paths of the files that are no longer what was installed.
pub fn of(present: read Setup?, altered: Set<Text> = Set()) -> Text {
  setup = present else return "no pack is installed\n"
  mod_count = setup.mods.size + setup.left_out.size
  var lines: List<Text> = [
    "{setup.pack}: {setup.mods.size} of {mod_count.with_noun("mod", "mods")}, "
      + setup.files.size.with_noun("file", "files"),
  ]

  for left_out in setup.left_out { lines.push("left out {left_out.mod}: {left_out.reason}") }

  // Names come from strangers, and mustn't be able to forge a line. The table sees to its own.
  heading = lines.map(line => printf.replace_control_chars(line) + "\n").join("")
  rows: List<List<Text>> = setup.files
    .sorted_by(file => unicode.fold_simple(file.path))
    .map(file => {
      mark = if altered.has(file.path) { " [changed or deleted since]" } else { "" }
      [file.path, describe(file.credit) + mark]
    })

  heading + unicode.format_table(rows, [])
}

// Lists the paths that were taken as an update's, in the order that `of` has them.
pub fn of_update(update: Changes) -> Text {
  update.keys()
    .sorted_by(path => unicode.fold_simple(path))
    .map(path => {
      word = if update[path] is :nothing { "gone" } else { "updated" }
      "{word} {printf.replace_control_chars(path)}\n"
    })
    .join("")
}

fn describe(credit: Credit) -> Text {
  var text: Text = credit.supplier else pack.games_name
  if not credit.patched_by.is_empty() { text += ", patched by {credit.patched_by.join(", ")}" }
  if not credit.overridden.is_empty() { text += " (wins over {credit.overridden.join(", ")})" }
  text
}
