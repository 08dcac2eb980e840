// Saves a question beside its key. A question may have been handed out, so nothing is replaced.
import io

// A file is already there, and holds something else.
pub data Taken { file: Text }

fn in_folder(folder: Path, file: Str) -> Path { "{folder}/{file}" }

fn refuse_if_different(folder: Path, file: Str, svg: Str) {
  claim io.read called
  claim if succeeds {
    every io.read(path, _) returned there { path == in_folder(folder, file) and there == svg.bytes }
  }

  // A file that can't be read may differ too.
  claim if succeeds {
    every io.read(path, _) failed e { path == in_folder(folder, file) and e.reason is :missing }
  }

  there = io.read(in_folder(folder, file)) catch io.Error { reason: :missing, .. } { return }
  if there != svg.bytes { fail Taken { file } }
}

// It's no failure if another run has saved the same file.
fn save_once(folder: Path, file: Str, svg: Str) {
  claim before io.save_new(path, bytes, _) {
    path == in_folder(folder, file) and bytes == svg.bytes
  }

  claim if succeeds {
    io.save_new returned _ or any io.read(path, _) returned there {
      path == in_folder(folder, file) and there == svg.bytes
    }
  }

  io.save_new(in_folder(folder, file), svg) catch io.Error { reason: :exists, .. } {
    if io.read(in_folder(folder, file)) != svg.bytes { fail Taken { file } }
  }
}

pub fn save_pair(folder: Path, name: Str, sheet: Str, key: Str) {
  // A sheet is only saved once its own key is there.
  claim before save_once(to, file, svg) {
    to == folder
      and ((file == "{name}-key.svg" and svg == key)
        or (file == "{name}-question.svg"
          and svg == sheet
          and save_once(folder, "{name}-key.svg", key) returned _))
  }

  // Nothing is saved unless the sheet's name was found to be free, or to hold this very sheet.
  claim before save_once(_, _, _) {
    refuse_if_different(folder, "{name}-question.svg", sheet) returned _
  }

  claim if succeeds { save_once(folder, "{name}-question.svg", sheet) returned _ }
  claim never uses io.save_new except [save_once]

  sheet_file = "{name}-question.svg"

  // The keys may have been moved out of the folder. A wrong one mustn't take their place.
  refuse_if_different(folder, sheet_file, sheet)

  // The key goes first, so that a run that's cut short leaves no question without one.
  save_once(folder, "{name}-key.svg", key)
  save_once(folder, sheet_file, sheet)
}
