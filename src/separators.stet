// Where a word ends on a command line. No line is parsed as a shell would do it, so each job has
// the set whose mistakes cost it least. They differ on purpose, and a change to one changes
// answers.

// For the files that a command may read. A word only counts if it names a file, so this splits
// freely, to find the one in `--in=a` or `a,b`. It leaves `>`, which shows that an output is next.
pub const around_inputs = ascii_set(" \t\n;|&()<'\"`=,")

// For the paths to respell after a move. Those are the same words, and the outputs after `>` too.
pub const around_paths = ascii_set(" \t\n;|&()<>'\"`=,")

// For the one word after `>` or `>>`. That's a whole name, which may have `=` or `,` in it. An
// opening `(` or backquote stays too, so that the command in `>(sort)` doesn't pass for a file.
pub const after_redirection = ascii_set(" \t\n;|&)<>'\"")
