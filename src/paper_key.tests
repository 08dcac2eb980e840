import ./named_rules { NamedRules }
import ./papers { Paper }

// Returns each piece of text on a page, in order.
fn words_on(page: Html) -> List<Text> {
  page.xml().split_text("<text ").list()[1..].map(element => {
    (_, some(rest)) = element.cut('>') else panic("the tag isn't closed")
    "{rest.cut('<').0}"
  })
}

test "the marking list has a line for each question, and a score for each level that it has" {
  mix = Mix { easy: 2, medium: 1, hard: 0 }
  named = NamedRules { shape: :one_of_each, count: :turn, shading: :same }
  set = Paper { seed: 7, mix, named }.questions()
  [first, second, third] = set.map(question => letter(question.answer)) else panic("three")
  expect words_on(pages(mix, set)[0]).join("|")
    == [
      "Marking list",
      "Question|Answer|Level|Shape|Count|Shading",
      "1|{first}|easy|one-of-each|turn|same",
      "2|{second}|easy|one-of-each|turn|same",
      "3|{third}|medium|one-of-each|turn|same",
      "Easy __ / 2|Medium __ / 1",
    ].join("|")
}

expect rule_name(Rule { feature: :shape, pattern: :one_of_each, direction: :columns })
  == "one-of-each (columns)"

test "each question's page says all that a loose key does, in black and white" (paper: Paper) {
  set = paper.questions()
  all = pages(paper.mix, set)
  expect all.size == set.size + 1
  for i, question in set {
    page = all[i + 1].xml()
    expect words_on(all[i + 1])[..2]
      == ["Key to question {i + 1}", "The answer is {letter(question.answer)}"]
    expect words_on(all[i + 1])[2..] == words_on(Html.join(key.body(question, :loose)))
    expect page.count("class=\"panel\"") == 9 + 8
    expect page.count("stroke=\"black\" stroke-width=\"8\"") == 2
  }
}
