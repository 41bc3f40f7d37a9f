import ./examples

fn Shelf.write(edit self, id: Int, sheet: Sheet?) { self = @with_change(@record_for(id, sheet)) }

fn Shelf.titles(self) -> List<Text> { @entries().map(it => it.sheet.title) }

fn titled(id: Int, title: Str) -> Entry { Entry { id, sheet: Sheet { title } } }

test "an id isn't used again, so a late save can't land on another stack-up" {
  var shelf = Shelf { earlier: [titled(0, "Jig")] }
  shelf.write(1, Sheet { title: "Vise" })
  for id in [0, 1] { shelf.write(id, none) }
  expect shelf.entries() == [] and shelf.unused_id(0) == 2
}

test "only deleting the last stack-up saves an empty one, under an id that's never been used" {
  var shelf = Shelf { earlier: [titled(0, "Jig"), titled(1, "Vise")] }
  for (id, left) in [
    (0, titled(1, "Vise")),
    (1, titled(id_count, "")),
    (id_count, titled(id_count + 1, "")),
  ] {
    for record in shelf.records_for_deleting(id) { shelf = shelf.with_change(record) }
    expect shelf.entries() == [left]
  }
}

test "earlier stack-ups keep their order, and new ones follow as they're added" {
  var shelf = Shelf { earlier: [titled(7, "Jig"), titled(2, "Vise"), titled(4, "Clamp")] }
  shelf.write(90, Sheet { title: "Gauge" })
  shelf = shelf.with_link(shelf.record_for(50, Sheet { title: "Pin" }))
  shelf.write(1, Sheet { title: "Shim" })
  for id in [7, 50, 90] { shelf.write(id, Sheet { title: "Changed {id}" }) }
  shelf.write(4, none)
  expect shelf.titles() == ["Changed 7", "Vise", "Changed 90", "Changed 50", "Shim"]
}

test "tabs that can't see each other give one link one id, and two links two" {
  (mine, theirs) = (Shelf {}, Shelf { earlier: [titled(0, "Jig")] })
  expect mine.id_for_link(examples.all[1]) == theirs.id_for_link(examples.all[1])
  expect mine.id_for_link(examples.all[1]) != theirs.id_for_link(examples.all[2])
}

test "a link that's written late undoes neither a change nor a deletion" {
  id = Shelf {}.id_for_link(examples.fixture)
  record = Shelf {}.record_for(id, examples.fixture)
  sheet: Sheet? = each(Sheet { title: "Mine now" }, none)
  var shelf = Shelf {}.with_link(record)
  shelf.write(id, sheet)
  expect shelf.with_link(record).sheet(id) == sheet
  expect shelf.id_for_link(examples.fixture) != id
}
