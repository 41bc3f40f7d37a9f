import ./examples

test "an id isn't used again, so a late save can't land on another stack-up" {
  var shelf = Shelf(examples.all[0])
  deleted = shelf.add(examples.all[1])
  shelf.delete(deleted)
  expect shelf.add(examples.all[2]) != deleted
  shelf.save(deleted, Sheet { title: "Late" })
  expect shelf.entries.map(it => it.sheet) == [examples.all[0], examples.all[2]]
}

test "the empty sheet that replaces the last one has an id of its own" {
  var shelf = Shelf(examples.fixture)
  shelf.delete(0)
  _ = shelf.add(examples.fixture)
  expect shelf.entries.map(it => it.id) == [1, 2]
}
