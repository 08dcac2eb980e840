import ./levels { Request }
import ./sets { set_of }

fn sample_pages(total: Size) -> List<Html> {
  set = set_of(Request { level: :medium }, 7, total)
  pages(set.map(question => Puzzle { visible: question.visible, choices: question.choices }))
}

test "the first page has a line for a name, and eight letters to ring for each question" {
  total = each(1, 20, 60)
  front = sample_pages(total)[0].xml()
  expect front.contains(">Name<") and not front.contains("class=\"panel\"")
  for number in 1..=61 { expect front.contains(">{number}<") == (number <= total) }
  for choice in 0..8 { expect front.count(">{letter(choice)}<") == total }
}

test "the questions follow two to a page, and an odd one has the last to itself" {
  [_, first, second] = sample_pages(3).map(page => page.xml()) else panic("three pages")
  expect first.contains(">Question 1<") and first.contains(">Question 2<")
  expect second.contains(">Question 3<")
  expect first.count("class=\"panel\"") == 32 and second.count("class=\"panel\"") == 16
  expect sample_pages(4).size == 3
}
