# Reviews

## 2027-01-07, of f68c7a7 (a second look, where the review below didn't go)
**No bug found.** Two more cases of gaps that README.md names are below for the owner. The earlier
review's two questions are still open.

### What I tried
- Sheets that were handed out long ago: 16,330 questions against the first version (8f18db9, plain
  medium) and the one before the readings (745c9d9, other options). No letter changed. The 92 that
  differ are just those that broke rule 1, 3 or 9 of NOTES.md, and they keep their choices and rules.
- 464 runs of sheets and of a paper in which a call to the system failed, or the run was killed at
  one, taking each open, write, sync and rename in turn. Also a disk with no hard links or locks, by
  failing those calls. No file was cut short, no sheet lacked its key, nothing unsaved was printed,
  and the same command then finished the job and left no stray file.
- README.md's table of tricks, measured again on 6,000 questions a column. It's right to about a
  point. With no named rule, three other ways to count what's most common did no better than a guess.
- The letters of 97 seeds against each other, also shifted by up to 20 questions. They agree only by
  chance. Rule 7's limit of twelve digits holds, by arithmetic on the number that it gives.
- 30,000 questions about places, against mirrors, slides and every other way to combine two panels.
- Folders reached through `..`, `/./` and links, a name that isn't UTF-8, options misspelt or given
  twice, and runs without a seed. An option that's given twice takes its last value without a word,
  so `--count sum --count turn` makes only turns.
- A paper printed on Letter, A5 and sideways A4, where it keeps its number of pages, and a key in a
  wider font, where it still fits. A run of 50,000 questions took 35 s and under 15 MB.

### For the owner to decide
1. **At twenty sheets a week, squares may repeat from week eleven, even within one week.**
   `out --seed 3 --from 441 -n 20` is week 23 of a plain medium set. Its 3-448 and 3-451 show the same
   eight panels. README.md allows that from question 201 on, but the limit was set before `--from`
   made one long set the way to work. Over 50 weeks, 3 of 20 medium seeds had a repeat, and no easy or
   hard one did. Should the limit be higher? That would change a few sheets after the 200th. A new
   seed every ten weeks doesn't cure it, since two sets may share a square too.

2. **A quarter turn can sometimes be read as a mirror, which leads to a wrong choice.**
   `out --seed 87 --level hard --count turn --from 18` says D. But in both whole rows, the third
   arrangement is also the first mirrored from left to right, and that gives E. The key marks E wrong.
   A mirror isn't a known rule, so README.md allows this. It happened on 16 of 20,000 `turn`
   questions, and on none of 24,000 under the four overlays. Should mirrors be checked too? That would
   change those sheets.

## 2027-01-07, of 4e7c675 (after `--paper` and `--from`)
**No bug found.** Two gaps that README.md names could hurt, so they're below for the owner.

### What I tried
- All 900 mixes of level and named rules, each with a random seed of up to 19 digits. No square
  repeated in the first 200. Runs from the middle, across question 200 and just past it matched a
  run from 1, byte for byte. `--from 1000000` took under 20 ms.
- 10,800 questions from those runs, and 100 papers, solved from their pictures by test/solve.py's
  solver. I also looked at a sheet, a key and four pages of the longest paper in Chromium.
- 2,000 sets with only steady rules, which have the fewest squares. None ran out.
- Four sets and a paper against the version before `--from`. Every file and printed line is the same.
- The edges of `--from`, `-n`, `--seed` and `--paper`, and the options that can't go together.
- Odd folder names, links, pipes and folders under a wanted name, a key cut short, a limit on file
  size, a full output, 15 runs killed partway, and 40 races of three levels for one folder. Nothing
  was replaced, and no sheet was left without its own key.

### For the owner to decide
1. **A student can still defend a wrong choice, by a reading that isn't checked.** README.md allows
   this, but it happens on the first question of `--seed 7`. Its counts are 2 5 7, 2 1 3 and 3 6.
   The key says D, with 9, since the third is the sum. But in both whole rows the third is also the
   second plus two, and in both whole columns it's the first plus one. Each of those gives C, with 8.

   In 10,000 questions a level, "the third is the first (or the second) plus a fixed number" led to a
   wrong choice on 1.7% of medium, 1.8% of hard and no easy ones, leaving out rules about places. A
   weaker argument, "every line ends in the same shape", did so on 8% of medium and 11% of hard.
   In 7-005, both whole rows end in a hexagon, as E does, and the key says C.

   Should either be checked too? That would change some sheets that have been handed out.

2. **A lost key that's made again with other options is another question's key, under the right
   name.** `a --seed 7 --level hard --from 21` prints `7-021 F`. Leave out the level, and use a
   folder that doesn't hold that sheet: `b --seed 7 --from 21` prints `7-021 A`, exits with 0, and
   saves a "Key to question 7-021". Only its pictures show that it's the wrong one. README.md warns
   of this, but no sheet or loose key says which level or named rules it was made with.
   - In the sheet's own folder the run is refused, but the message says "Use another seed or
     folder", and another folder gives the wrong key.
   - Carrying on goes unnoticed even in the same folder. After `-n 20 --seed 7 --level hard`,
     `--seed 7 --from 21` adds a medium question to the hard set.
   - Papers do the same. `--seed 7 --paper 5,10,5` has the letters CEFEE… with `--count sum` and
     DHGBE… without, and every page of both says `7-paper-5-10-5`.

   Should the message suggest checking the level and named rules? Should a run warn when the folder
   holds another set under the same seed?

I also tried the gaps that the owner has already settled, and they're as described. Three
`increase`s with seed 7 first repeat a square at question 203. A sheet from before the readings were
checked (50-001) is refused in its folder. Counting by figures, not panels, singles out the answer on
about 1% of questions or fewer.
