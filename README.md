# Complete the Pattern Square

Makes three-by-three picture reasoning questions, in which the ninth picture is missing. Each is an
A4 sheet in SVG with eight choices. Its key, another SVG, states the hidden rules in plain sentences
and says what each wrong choice breaks. It also makes whole practice papers, ready to print.

Build it with `stet build`, and then:

    tmp/main tmp/questions                                  # one new question
    tmp/main tmp/questions -n 20 --level hard --seed 7      # the same twenty every time
    tmp/main tmp/week-two -n 20 --seed 7 --from 21          # questions 21 to 40 of a set
    tmp/main tmp/questions -n 5 --count overlay             # practice for one rule
    tmp/main tmp/questions --paper 5,10,5 --seed 7          # a whole paper, and its key

The second saves `7-001-question.svg`, `7-001-key.svg` and so on, and prints each question's name
and answer. It never replaces a file: if a different one has the name, it stops and exits with 1, as
it does if it can't save. If you're told that a file differs, check the level and the named rules.
Another folder is only for a new set. A wrong command line exits with 2 and saves nothing. That
includes an option that's given twice, even with the same value. `-n` and `--questions` are one
option.

One seed can serve for several sets, each in its own folder: another level or another named rule
gives unrelated questions and answers. Their names are the same, so keep each set with its own keys.

No square comes twice among a set's first 200 questions. From question 201 on, one may repeat, and
two sets may share one by chance.

A question that had a second answer or a repeated square in an earlier version now has another
square, with the same choices, rules and letter. A folder that holds its old sheet or key is refused
at that question, and the old key can't be made again, so keep it. The same goes for a paper that had
such a question, though its other questions are as they were.

Chromium prints loose sheets slowly, and their dotted, striped and cross-hatched figures come out as
coarse bitmaps. One sheet took seven seconds. A paper prints better: it's sharp, and quick.

## Carrying on a set
`--from N` starts at question N, and `-n` still says how many. So `--seed 7 --from 21 -n 3` saves
7-021, 7-022 and 7-023, just as a run from question 1 would make them. To make one lost key again,
give its number and no `-n`. Give the same level and named rules as before, or it's another set.

The earlier questions aren't saved or printed, and needn't be in the folder. Any that are there are
left alone. N is from 1 to 1000000, and `-n` may carry on past that. `--from` needs `--seed`, and
can't go with `--paper`.

If the folder holds the sheet just before N, and it differs from what your options make, you're
first warned on standard error that it may be from another set. The run then goes on as usual. No
other earlier file counts, and a sheet that can't be read gives no warning. An old sheet of the same
set gets the warning too, if its question has since been given another square.

**An empty folder can't show that you left out the level or a named rule.** You'd get another
question's key, under the right name. So compare a remade key's pictures with its sheet, or with
its paper.

## A practice paper
`--paper 5,10,5` makes 5 easy, 10 medium and 5 hard questions, numbered 1 to 20. The three numbers
must total 1 to 60, and can't go with `-n` or `--level`. With seed 7, it saves just these two files:
- `7-paper-5-10-5-questions.html` is for the student. It has an answer form, and then two questions
  to a page, with panels 30 mm wide.
- `7-paper-5-10-5-key.html` has a marking list, and then a page for each question's key. The list
  gives each question's letter, level and rules, with "(columns)" after any that runs down them.

Open each in a browser, and print it on A4. They need no other file and no script.

A named rule applies to every question. Unless you give `--count`, each level deals its count rules
in shuffled rounds, so seven hard questions have all seven. No square comes twice in a paper.

Another seed, other numbers or another named rule makes an unrelated paper. Named rules aren't in
its name, so papers that differ only in those need their own folders. If either name holds a
different file, neither is saved, and it exits with 1. The same command restores a missing file.

## The rules
Shape, count and shading each get a rule. `--level` (easy, medium or hard) chooses them, and
`--shape`, `--count` and `--shading` name one yourself. Rules run along the rows, and on hard each
may run down the columns instead.

| Rule | For | In each line of three panels | Count's levels |
|-|-|-|-|
| `same` | any | it doesn't change | only if named |
| `one-of-each` | any | the same three values appear once each | easy |
| `increase`, `decrease` | any | sides, figures or darkness change by a steady step, the same in all three lines | easy, medium |
| `sum` | count | the third is the first plus the second | medium, hard |
| `difference` | count | the third is the first minus the second | hard |
| `overlay` | count | the third has a figure wherever either other panel has one | medium, hard |
| `cancel` | count | the same, but figures that meet vanish | hard |
| `common` | count | only the figures that meet stay | hard |
| `erase` | count | the second panel's figures erase the first's | hard |
| `turn` | count | the arrangement makes a quarter turn clockwise | hard |

Shape and shading get `same` or `one-of-each` on easy, any of their four rules on medium, and any
but `same` on hard.

The choices are every mix of two shapes, two arrangements and two shadings. They're dealt first, the
answer is drawn from them by lot, and only then is the square built to lead to it.

A student may also read the square in a way that's never asked. So these readings are checked, along
the rows and down the columns. If one gives a count or an arrangement that some choice has but the
answer doesn't, the question gets another square.

On every question, overlays too:
- Every line has the same total.
- Every line has its own steady step, which may be zero or negative.
- Every line has the same first step, and the same second step.

Where the key's rule is about the count:
- In every line, the third count is the first plus one fixed number, which may be zero or negative.
- The same, from the second count.

Where it's about places (`overlay`, `cancel`, `common`, `erase` and `turn`):
- In every line, the third arrangement is the first mirrored from left to right.
- The same, mirrored from top to bottom.
- Both of those, from the second arrangement.

No other reading is checked. In particular, "every line ends in the same shape" isn't, and it can
lead to a wrong choice, as it does in 7-005.

## Guessing
The choices alone don't help: a guess is right 12.5% of the time. **A trick that also looks at the
square can do far better.** This is how often five tricks were right on 30,000 questions, counting
shape, count and shading, and breaking ties at random. They aren't limits, and others may beat them.

| Pick the choice with | Easy | Medium | Hard | Three `increase`s | Easy, `--count same` |
|-|-:|-:|-:|-:|-:|
| the features most common in the square | 3% | 5% | 6% | 4% | 0% |
| the rarest features | 21% | 23% | 19% | 29% | 15% |
| the fewest features that are new | 22% | 12% | 12% | 5% | 33% |
| the least in common with the last row and column | 13% | 31% | 40% | 70% | 0% |
| the most features that are seen exactly twice | 59% | 27% | 26% | 13% | 100% |

The last two are shortcuts to the rules. A steady change never repeats a value in its line. Under
`same` and `one-of-each`, the missing value is the only one that's seen twice, so that trick solves
every question that has just those rules.

## How sure it is
**Proved.** The proofs don't cover reading the command line, or what the drawings show.

For every question:
- The eight choices all differ, and in shape, count, places and shading, each is exactly as common
  as every other. So picking the one with the most common features is always an eight-way tie.
- For each rule and each reading, the program finds exactly the value that would complete the
  square, if there is one. It reads the right features of the right panels, its quarter turn is
  clockwise, and its mirrors run from left to right and from top to bottom.
- A question has a known rule for shape, one for count or places and one for shading. Any rule that
  you named is the one used.
- The search for a square ends, and never changes the choices or the answer that were drawn. The
  checks below reject no square that meets them.
- The fixed differences and the mirrors are tried last, on a finished set or paper. They change a
  question's square only if one of them leads to a wrong choice, and never its choices, rules or
  letter. That the set was until then just what earlier versions made is only tested.

For loose sheets:
- A question depends on nothing but its seed, its number, the level and the named rules. So it's the
  same with `--from` as without.
- No two of a set's first 200 sheets have the same eight panels in the same order, even if different
  runs saved them.
- A question keeps the first square that's found for it, unless that has a second answer or would be
  a repeat among the first 200. If it gets another, its choices, rules and letter stay the same.
  Among the first 200, it never takes a square that a later question would have kept.
- A run that succeeds has saved just the questions that you asked for, in order, and printed each
  one's answer after saving it.
- A sheet and its key are drawn from the same question, and the sheet from just its name, the
  visible panels and the choices.
- Looking at the sheet before `--from` changes no file and prints nothing among the answers, and a
  failure to read it doesn't stop the run.

For a paper:
- It has as many questions as you asked for, and no two have the same square. They depend on nothing
  but the seed, the three numbers and the named rules.
- The levels come in order, in that each question's count rule is one of its level's, unless you
  name the count. No count rule is dealt twice in a round.
- Each number in the student's paper, the marking list and the key is drawn from the same question,
  and the student's from just its visible panels and choices.
- Nothing is printed until both files are there.

For saving a sheet, or a student's paper:
- It's saved only once its own key has been saved or found. No key is saved if the sheet's name was
  found to hold another sheet, or one that can't be read.
- No file is replaced or removed. This trusts the disk to refuse a name that's taken, which some
  shared folders don't do when two runs save at once.

**Checked on every question,** with a proof that no question can exist without these being true:
- Every known rule that fits the visible panels, by rows or by columns, predicts the answer.
- None of the readings that are listed above for its kind of rule leads to a wrong choice. An
  argument that's neither a known rule nor one of those still can.
- The answer obeys the key's three rules, and each other choice breaks at least one.
- Among the visible panels, some wrong choice is at least as common as the answer in shape, count,
  places and shading at once. So the most common features never single out the answer, whichever of
  them you count and however much each one weighs. That's counting panels, and not the figures in
  them.

**Only tested:**
- That the command does what you typed: how it reads your options, which ones it refuses, and its
  exit codes.
- That a run succeeds when nothing is in its way, whatever the files of earlier questions hold.
- When the warning about another set is given, and that the exit code is the same with it.
- The tables of known rules and of readings, and which questions get each reading. The proofs take
  those as given.
- That a question is as hard as its level says: which rules it gets, and which way they run. In a
  paper, only the count rule is proved to follow the level.
- That a paper's rounds are shuffled.
- The pictures and the key's sentences. test/solve.py (Python 3.10 or later) solves 3,400 questions
  from their SVG alone, with its own copy of the rules, and checks each key against them. They cover
  all 900 mixes of level and named rules. It also checks that no sheet carries a mark, and that the
  levels and the wrong choices are as described here and in NOTES.md.
- A paper's pages, including the letters in its marking list. test/solve.py also solves 27 papers,
  and checks their marking lists and keys. In the students' files, papers of one length differ only
  in their name and their panels.
- That a paper prints properly. test/print.py prints the shortest and the longest in Chromium, if
  it's installed, and counts the A4 pages. It measures that nothing overlaps or comes within 10 mm
  of an edge, the panels' size, and each shading's ink. No other browser has been tried.
- That a key's text fits. Everything that it can say stays above the dividing line or beside its own
  choice, and on the paper, when it's set in Helvetica or Arial.
- That a question is always found. For every rule, answer and wrong value, tests sample how often a
  try works (for places, one wrong value of each count stands for all). At the lowest rates that
  they accept, the chance of running out of tries is below 10^-40 a question, if none of its squares
  is taken. Tests also find at least 36 squares for any rules and choices, and the chance that a
  set's other questions take them all is below 10^-10. Either way, the program would exit with 101.
- That guessing from the choices alone is right one time in eight, and the rates in the table above.
  A student who has the program can make a key from the seed that's printed on its sheet.
- That one set's letters don't help with another. For one seed, all 900 mixes of level and named
  rules are compared with each other, and so are 29 papers and three loose sets. NOTES.md has an
  exception, for seeds of more than twelve digits.
- That the files don't change unnoticed from one version to the next, for one question of each of
  those mixes, for a set of 260 in which some squares are replaced, and for two papers.
- That `--from 1000000` answers at once.
- That a failing disk, or two runs at once, leaves no question or paper without its own key.
