// Saves some of a loose set's sheets and keys, and prints their answers.
import io
import ./choices { letter }
import ./key
import ./loose_sets { LooseSet }
import ./saving { Kind, what_to_check }
import ./sheet

// Warns if the folder has a sheet with this number, and it isn't the set's.
fn warn_of_another_set(folder: Path, set: LooseSet, number: Int) {
  // It can't stop the run, change a file or print among the answers.
  claim succeeds
  claim never uses files except [files.read]
  claim never uses Console

  name = set.name(number)
  file = "{name}-{Kind.loose.sheet}"
  question = set.question(number)
  if saving.is_known_to_differ(folder, file, sheet.draw(name, question.visible, question.choices)) {
    io.print_error("pattern-square: warning: {file} may be from another set. {what_to_check}")
  }
}

// Saves `count` questions, from number `first` on.
pub fn save(folder: Path, set: LooseSet, first: Int, count: Int) {
  require first >= 1, count >= 1

  // A sheet and its key are drawn from one question, and the sheet from just what a student may
  // see.
  claim before saving.save_pair(_, name, kind, page, key_page) {
    last LooseSet.question returned question
      and kind == :loose
      and page == sheet.draw(name, question.visible, question.choices)
      and key_page == key.draw(name, question)
  }

  // A name goes to the set's question with that number, however many are saved and wherever the
  // run starts.
  claim before saving.save_pair(_, name, _, _, _) {
    last LooseSet.question(source, nth) returned _
      and source == set
      and name == "{set.seed}-{nth.zero_pad(3)}"
  }

  // No two of the first 200 sheets show the same square.
  claim before sheet.draw(_, visible, _) {
    last LooseSet.question(_, nth) returned _
      and (nth > 200 or every sheet.draw(_, earlier, _) returned _ { earlier != visible })
  }

  // A printed line has the name that was just saved, and that question's answer.
  claim before Console.print(line) {
    last saving.save_pair(_, name, _, _, _) returned _
      and last LooseSet.question returned question
      and line == "{name} {letter(question.answer)}"
  }

  // The questions are numbered on from the one that was asked for, and each is printed before the
  // next is saved. There are never too many, and it only succeeds if all were saved and printed.
  claim before saving.save_pair(_, _, _, _, _) {
    last LooseSet.question(_, nth) returned _
      and nth == first + saving.save_pair.calls.size
      and Console.print.calls.size == saving.save_pair.calls.size
      and saving.save_pair.calls.size < count
  }

  claim if succeeds {
    saving.save_pair.calls.size == count and Console.print.calls.size == count
  }

  if first > 1 { warn_of_another_set(folder, set, first - 1) }

  // This counts the questions, since the largest -n would make the last one's number overflow.
  for done in 0..count {
    invariant saving.save_pair.calls.size == done and Console.print.calls.size == done
    invariant first + done > 201 or every sheet.draw(_, shown, _) returned _ {
      any i in 0..first + done - 1 { set.opening[i].visible == shown }
    }

    number = first + done
    question = set.question(number)
    name = set.name(number)
    page = sheet.draw(name, question.visible, question.choices)
    saving.save_pair(folder, name, :loose, page, key.draw(name, question))
    Console.print("{name} {letter(question.answer)}")
  }
}
