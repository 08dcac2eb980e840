test "every page bears the paper's name and its own number" {
  file = bind("7-paper-1-1-1", "key", [text(0, 0, 9, "one"), text(0, 0, 9, "two")])
  [head, first, second] = file.split_text("<svg class=\"page\"").list() else panic("two pages")
  expect head.contains("<title>7-paper-1-1-1 key</title>") and head.count("<path id=") == 3
  expect first.contains(">one<") and first.contains(">Page 1 of 2<")
  expect second.contains(">two<") and second.contains(">Page 2 of 2<")
  expect first.contains(">7-paper-1-1-1<") and second.contains(">7-paper-1-1-1<")
}
