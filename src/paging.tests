test "a page takes lines until they'd make over 1,100 bytes" {
  var page = starting_at(7)
  expect page.add("a".repeat(1098))
  expect not page.add("bb\n") and page.add("c\n") and not page.add("\n")
  expect page.text("PAGE run=1", 20) == "PAGE run=1 from=7 next=9 lines=20\n{"a".repeat(1098)}c\n"
}
