// A failure that an io.Error has no words for.
import io

pub data Problem { message: Text }

pub fn at(folder: io.Folder, path: Str, what: Str) -> Problem {
  Problem { message: "{folder.name_of(path)}: {what}" }
}

// Calls `work`, and returns the message for the user if it fails.
pub fn attempt(work: fn() fails io.Error | Problem) -> Text? {
  work() catch e {
    return match e {
      io.Error(error) => error.unquoted()
      Problem(problem) => problem.message
    }
  }

  none
}
