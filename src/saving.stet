// Saves a question beside its key. A question may have been handed out, so nothing is replaced.
import io

// A file is already there, and holds something else.
pub data Taken { file: Text }

fn refuse_if_different(folder: Path, file: Str, svg: Str) {
  there = io.read("{folder}/{file}") catch io.Error { reason: :missing, .. } { return }
  if there != svg.bytes { fail Taken { file } }
}

// It's no failure if another run has saved the same file.
fn save_once(folder: Path, file: Str, svg: Str) {
  io.save_new("{folder}/{file}", svg) catch io.Error { reason: :exists, .. } {
    if io.read("{folder}/{file}") != svg.bytes { fail Taken { file } }
  }
}

pub fn save_pair(folder: Path, name: Str, sheet: Str, key: Str) {
  sheet_file = "{name}-question.svg"

  // The keys may have been moved out of the folder. A wrong one mustn't take their place.
  refuse_if_different(folder, sheet_file, sheet)

  // The key goes first, so that a run that's cut short leaves no question without one.
  save_once(folder, "{name}-key.svg", key)
  save_once(folder, sheet_file, sheet)
}
