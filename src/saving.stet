// Saves a question or a paper beside its key. It may have been handed out, so nothing is replaced.
import io

// A file is already there, and holds something else.
pub data Taken { file: Text }

// The advice for a tutor whose folder holds a file that differs from what the options make.
pub const what_to_check = "Check the level and the named rules."

// How the names of a pair's files end. A paper's "sheet" is the file that has all its questions.
pub table Kind | sheet: Str       | key: Str {
  loose        | "question.svg"   | "key.svg"
  paper        | "questions.html" | "key.html"
}

fn in_folder(folder: Path, file: Str) -> Path { "{folder}/{file}" }

// Whether a file is there, can be read and holds something else. A huge one isn't read whole.
pub fn is_known_to_differ(folder: Path, file: Str, text: Str) -> Bool {
  there = io.read(in_folder(folder, file), max_bytes: text.size) catch e {
    return e.reason is :too_large
  }

  there != text.bytes
}

fn refuse_if_different(folder: Path, file: Str, text: Str) {
  claim io.read called
  claim if succeeds {
    every io.read(path, _) returned there {
      path == in_folder(folder, file) and there == text.bytes
    }
  }

  // A file that can't be read may differ too.
  claim if succeeds {
    every io.read(path, _) failed e { path == in_folder(folder, file) and e.reason is :missing }
  }

  there = io.read(in_folder(folder, file)) catch io.Error { reason: :missing, .. } { return }
  if there != text.bytes { fail Taken { file } }
}

// It's no failure if another run has saved the same file.
fn save_once(folder: Path, file: Str, text: Str) {
  claim before io.save_new(path, bytes, _) {
    path == in_folder(folder, file) and bytes == text.bytes
  }

  claim if succeeds {
    io.save_new returned _ or any io.read(path, _) returned there {
      path == in_folder(folder, file) and there == text.bytes
    }
  }

  io.save_new(in_folder(folder, file), text) catch io.Error { reason: :exists, .. } {
    if io.read(in_folder(folder, file)) != text.bytes { fail Taken { file } }
  }
}

pub fn save_pair(folder: Path, name: Str, kind: Kind, sheet: Str, key: Str) {
  // A sheet is only saved once its own key is there.
  claim before save_once(to, file, text) {
    to == folder
      and ((file == "{name}-{kind.key}" and text == key)
        or (file == "{name}-{kind.sheet}"
          and text == sheet
          and save_once(folder, "{name}-{kind.key}", key) returned _))
  }

  // Nothing is saved unless the sheet's name was found to be free, or to hold this very sheet.
  claim before save_once(_, _, _) {
    refuse_if_different(folder, "{name}-{kind.sheet}", sheet) returned _
  }

  claim if succeeds { save_once(folder, "{name}-{kind.sheet}", sheet) returned _ }
  claim never uses io.save_new except [save_once]

  sheet_file = "{name}-{kind.sheet}"

  // The keys may have been moved out of the folder. A wrong one mustn't take their place.
  refuse_if_different(folder, sheet_file, sheet)

  // The key goes first, so that a run that's cut short leaves no question without one.
  save_once(folder, "{name}-{kind.key}", key)
  save_once(folder, sheet_file, sheet)
}
