# Notes

## What must always hold
A paper is a set of its own, so all of these hold for it too.

1. No question has two defensible answers: every known rule that fits the visible panels, along the
   rows or down the columns, predicts the same missing panel. Nor does any reading that README.md
   lists as checked fit them and give a count or an arrangement that a choice has but the answer
   doesn't.
2. Exactly one choice is right, and each of the others breaks a rule that the key states.
3. Picking the choice with the most common features never singles out the answer, whether they're
   counted among the choices or among the eight visible panels. That holds for shape, count and
   shading, for shape, places and shading, and for all four. They're counted by panels, not by
   figures. This and the balance of the choices are what "can't be gamed" means. Picking what's seen
   twice under `same` or `one-of-each` is a way of solving the square.
4. The key tells the truth about the pictures on its question's sheet.
5. The question's sheet doesn't give the answer away to a student who doesn't have the program.
   Nothing in a student's paper, printed or hidden, tells an answer or a question's rules.
6. A question that I've handed out never loses its key, or gets another question's key.
7. The keys to one set of questions never give away the answers to a different set. If two runs
   differ in the seed, the level or any named rule, their letters agree only by chance. So do a
   paper's with any loose set's, and with those of a paper that has three other numbers. Two sets
   may share a square by chance. The one exception is loose medium sets with no named rule, for
   seeds of more than twelve digits: two that differ by a multiple of 8709371129873690708 (modulo
   2^64) make the same questions under other numbers. Shorter seeds share none among their first
   million.
8. The same seed and options make the same questions, and the same paper, byte for byte. Asking for
   more with `-n` leaves the earlier ones as they were, but a longer paper is a different paper.
   `--from` only chooses which of a set's questions to save: each is what a run from 1 makes.
9. No two of a set's first 200 questions show the same eight panels in the same places, whatever the
   options, and even across a paper's levels or runs that start at different questions. A square
   with two rows swapped isn't a repeat.
10. A number means the same question in the student's paper, the marking list and the key, and the
    listed letter is that question's one right choice.
11. Just the questions that I asked for are saved and printed, in order, each with its own key. The
    files of earlier questions needn't be there, and any that are there are left alone.
12. The warning about another set never changes what's saved, the printed answers or the exit code.

## Other rules
- A panel has 1 to 9 figures of one shape and one shading. Under a rule about their number, they
  stand like the pips of a die.
- Shadings from light to dark are white, dotted, striped, cross-hatched and black. A steady change
  of shape runs through the triangle, square, pentagon and hexagon.
- The check also knows rules that are never asked: sums and differences of corners, and same or one
  of each for whole arrangements. A rule that predicts something undrawable, such as ten figures,
  still discards the question.
- From one version to the next, a question keeps its name, its eight choices, its rules and its
  letter. It keeps its square too, and so its sheet and key byte for byte, unless that would break
  rule 1, 3 or 9. Of two questions with one square, the earlier keeps it, and the later doesn't get
  it back if it comes free. In a paper, and among a set's first 200, a new square is never one that
  another question already has, even a later one that wasn't asked for.
- An overlay combines the places of the figures, on a three-by-three grid inside each panel. That
  decides how many figures there are, so it stands in for the count rule.
- A wrong choice may break more than one rule, so long as the key names each break. Three break one
  rule, three break two and one breaks all three.
- A wrong count is within two of the right one. A wrong arrangement adds, drops or moves one figure.
- When shape and shading are both one of each, a shape doesn't always have the same shading.
- An option that's given twice is refused, even with the same value. `-n` and `--questions` are one
  option.
- `--from 1` is refused without `--seed` or with `--paper`, as any other `--from` is. `--from 021`
  is question 21, as it's written in a sheet's name. `-n` may carry on past question 1000000.
- The warning about another set comes first, on standard error. It compares bytes, so an edited
  sheet gets it too. No other earlier file counts, and a sheet that can't be read gives no warning.
- A sheet that's a link to outside the folder can't be read. Just before `--from`, it gets no
  warning, but Stet's runtime says on standard error that the link was denied.
- `--paper`'s numbers are plain digits, with no sign or space. `05,10,5` is the paper `5,10,5`.
- If either of a paper's names holds a different file, neither file is saved. Nothing is printed
  until both are there.
- A paper's files need no other file and no script. The student's panels are 30 mm wide, and nothing
  comes within 10 mm of a page's edge.
- The marking list gives each question's letter, level and rules, with "(columns)" after any that
  runs down them.
- The student's paper doesn't label a question with its level, since that would narrow its rules.
- A paper's key frames the answer in black, where a loose key frames it in green.
