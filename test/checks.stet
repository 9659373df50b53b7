// What the scripts in this folder share.
import lookalike { ScriptsError, TableError }

pub fn confirm(is_true: Bool, what: Str) {
  if not is_true { panic("it isn't true that {what}") }
}

// Prints how long the work took, and confirms that it was within the limit, if there is one.
pub fn timed(label: Str, limit: Duration?, work: fn() fails TableError | ScriptsError) {
  start = Clock.monotonic()
  work()
  taken = Clock.monotonic() - start
  Console.print("{label}: {taken}")
  if limit is some(longest) { confirm(taken < longest, "it's done within {longest}") }
}
