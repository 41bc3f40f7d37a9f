import ./chain { Chain, nominal_gap, worst_case }

test "each drawing ends at the gap that the figures give" (parts: Chain) {
  if parts.is_empty() { return }
  var rows = List<Row>()
  for id, part in parts {
    var row = Row { id }
    row.set_part(part)
    rows.push(row)
  }

  expect lay_out(rows, :nominal).gap == nominal_gap(parts)
  expect lay_out(rows, :tightest).gap == worst_case(parts).low
  layout = lay_out(rows, :loosest)
  expect layout.gap == worst_case(parts).high
  expect layout.blocks.all(block => 0.0 < layout.scale.at(F64(block.to)) < 100.0)
}
