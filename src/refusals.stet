// Says why a sheet is refused, in the words that several steps of a cut share.
import error
import io

pub const being_written: LogLine = "another program has it open for writing"
pub const changed: LogLine = "it changed while it was being cut"

// Returns a failure that's about one path in a folder.
pub fn refusal(folder: io.Folder, path: Str, reason: LogLine) -> error.Error {
  error.other("{folder.name_of(path)}: {reason}")
}
