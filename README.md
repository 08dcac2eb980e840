# Complete the Pattern Square

This program makes picture reasoning questions for a tutor to hand out. Each question is a square of
three by three panels whose last panel is missing, and the student picks it from eight choices, A
to H. The figures in the panels follow three hidden rules: one for their shape, one for their count
and one for their shading. Here is an easy question, with words in place of its pictures:

    4 dotted squares            2 dotted crosses          6 dotted triangles
    6 striped crosses           4 striped triangles       2 striped squares
    2 cross-hatched triangles   6 cross-hatched squares   ?

The answer is four cross-hatched crosses. Every question has a key, which states the rules in plain
sentences and says what each wrong choice breaks.

To build the program, run `stet build` once in this folder.

## Making a paper
This command makes a practice paper of 5 easy, 10 medium and 5 hard questions, and saves it in the
folder tmp/mock. Type what follows the `$`.

    $ tmp/main tmp/mock --paper 5,10,5 --seed 7
    7-paper-5-10-5-questions.html: 20 questions on 11 pages
    7-paper-5-10-5-key.html: 21 pages

Open each file in a browser, and print it on A4. The first is for the student, and has an answer
form and then two questions to a page. The second is for you, and has a marking list and then a page
for each question's key.

The seed is any whole number from 0 up. The same seed and options always make the same paper, so the
same command restores a lost file. Without `--seed`, the program picks one and puts it in the names.
The three numbers must total 1 to 60, and `--paper` can't go with `-n`, `--level` or `--from`.

## Making loose questions
Without `--paper`, each question gets a sheet of its own. `-n` says how many to make, and `--level`
is easy, medium or hard. If you leave them out, you get one medium question.

    $ tmp/main tmp/easy --seed 7 --level easy -n 3
    7-001 F
    7-002 E
    7-003 E

Each line has a question's name and its answer. The first is the question above, and is saved as
`7-001-question.svg` and `7-001-key.svg`. Open them in a browser, and print them on A4. Chromium can
take seven seconds over a loose sheet, and prints its shadings coarsely, so a paper prints better.

The questions that come from one seed, level and choice of rules are a *set*. To carry on a set,
give the same options again, and say where to start with `--from`:

    $ tmp/main tmp/easy --seed 7 --level easy --from 4 -n 2
    7-004 B
    7-005 E

These are just what a run from question 1 would make, and the earlier ones needn't be in the folder.
To make one lost key again, give its number and no `-n`. `--from` needs `--seed`, and takes a number
from 1 to 1000000.

## The rules
The level chooses a rule for the shape, the count and the shading. To practice one rule, name it
with `--shape`, `--count` or `--shading`, as in `--count overlay`, and every question will have it.
Rules run along the rows, and on hard each may run down the columns instead. The last five below
are about the figures' *arrangement*, which is the places where they stand in a panel.

| Rule | For | In each line of three panels | Count's levels |
|-|-|-|-|
| `same` | any | it doesn't change | only if named |
| `one-of-each` | any | the same three values appear once each | easy |
| `increase`, `decrease` | any | sides, figures or darkness change by a steady step, the same in all three lines | easy, medium |
| `sum` | count | the third is the first plus the second | medium, hard |
| `difference` | count | the third is the first minus the second | hard |
| `overlay` | count | the third has a figure wherever either other panel has one | medium, hard |
| `cancel` | count | the same, but figures that meet vanish | hard |
| `common` | count | only the figures that meet stay | hard |
| `erase` | count | the second panel's figures erase the first's | hard |
| `turn` | count | the arrangement makes a quarter turn clockwise | hard |

Shape and shading get `same` or `one-of-each` on easy, any of their four rules on medium, and any
but `same` on hard. In a paper, unless you give `--count`, each level deals its count rules in
shuffled rounds, so seven hard questions have all seven.

## Other readings that are checked
A student may also read the square in a way that's never asked. So these readings are checked, along
the rows and down the columns. If one gives a count or an arrangement that some choice has but the
answer doesn't, the question gets another square.

On every question, overlays too:
- Every line has the same total.
- Every line has its own steady step, which may be zero or negative.
- Every line has the same first step, and the same second step.

Where the key's rule is about the count:
- In every line, the third count is the first plus one fixed number, which may be zero or negative.
- The same, from the second count.

Where it's about places (`overlay`, `cancel`, `common`, `erase` and `turn`):
- In every line, the third arrangement is the first mirrored from left to right.
- The same, mirrored from top to bottom.
- Both of those, from the second arrangement.

No other reading is checked. In particular, "every line ends in the same shape" isn't, and it can
lead to a wrong choice, as it does in 7-005.

## Guessing
The choices are every combination of two shapes, two arrangements and two shadings. They're dealt
first, the answer is drawn from them by lot, and only then is the square built to lead to it. So the
choices alone don't help, and a guess is right 12.5% of the time.

**A trick that also looks at the square can do far better.** This is how often five tricks were
right on 30,000 questions, counting shape, count and shading, and breaking ties at random. They
aren't limits, and others may beat them.

| Pick the choice with | Easy | Medium | Hard | Three `increase`s | Easy, `--count same` |
|-|-:|-:|-:|-:|-:|
| the features most common in the square | 3% | 5% | 6% | 4% | 0% |
| the rarest features | 21% | 23% | 19% | 29% | 15% |
| the fewest features that are new | 22% | 12% | 12% | 5% | 33% |
| the least in common with the last row and column | 13% | 31% | 40% | 70% | 0% |
| the most features that are seen exactly twice | 59% | 27% | 26% | 13% | 100% |

The last two are shortcuts to the rules. A steady change never repeats a value in its line. Under
`same` and `one-of-each`, the missing value is the only one that's seen twice, so that trick solves
every question that has just those rules.

## Limits to know
- **Give each set its own folder.** Another level or named rule makes unrelated questions under the
  same names. So do two papers that differ only in their named rules.
- **No file is ever replaced.** If a different one has the name, the program stops and exits with 1,
  as it does if it can't save. Check the level and the named rules, since another folder is only for
  a new set. A wrong command line exits with 2 and saves nothing.
- **An empty folder can't show that you left out the level or a named rule.** You'd get another
  question's key under the right name, so compare a remade key's pictures with its sheet or paper.
  If the folder has the sheet just before `--from`, and it isn't what your options make, you're
  warned that it may be from another set, and the run goes on.
- **Keep your old keys.** A question that had a second answer or a repeated square in an earlier
  version now has another square. Its old key can't be made again, and a folder that holds its old
  sheet, key or paper is refused at that file. An old sheet like that also gets the warning about
  another set, even though it's from the same one.
- **A square may repeat from question 201 on,** and two sets may share one by chance.
- **A student who has the program can make a key** from the seed that's printed on the sheet.

## What is proved and what is only tested
**Every question is checked,** and it's proved that none can be made without passing these checks:
- Exactly one choice obeys the key's three rules. Every known rule that fits the visible panels
  predicts that answer, and no reading that's listed for the question leads to a wrong choice.
- Counting the visible panels that share a choice's features never puts the answer alone at the top,
  whichever features you count and however much each one weighs.

**These are proved** for every seed and all options:
- The eight choices all differ, and among them no choice has more common features than another.
- A run that succeeds has saved just the questions that you asked for, with any rules that you
  named. The same seed and options give the same questions, whatever `-n` and `--from` are.
- No square comes twice in a paper, or among a set's first 200 questions. A question that's given
  another square keeps its choices, rules and letter.
- A student's page and its key are drawn from the same question, and the student's is drawn without
  the answer or the rules.
- A sheet or a paper is saved only once its own key is there, and no file is replaced or removed.
  This trusts the disk to refuse a name that's taken, which some shared folders don't do when two
  runs save at once.

**These are only tested:**
- The pictures, the key's sentences and the marking list are right. A separate program solves 3,400
  questions and 27 papers from their pictures alone.
- A key's text fits its page, and a paper prints properly in Chromium. No other browser was tried.
- The command reads your options properly, always finds a question, and gives the right warnings and
  exit codes. A failing disk, or two runs at once, leaves no question without its own key.
- The lists of rules and readings are as described here, and a question is as hard as its level
  says. The proofs take those lists as given.
- Guessing does as well as the table says, and one set's letters don't help with another's. NOTES.md
  has an exception, for seeds of more than twelve digits.
- The files don't change unnoticed from one version to the next.

A programmer should read NOTES.md next, which has the finer rules, and then src/main.stet.
