// Writes a whole sheet as the part of a link that follows its "#", which no server ever sees.
import codec
import json
import ./sheet { Sheet }

const prefix = "stack-up="

pub fn fragment_for(sheet: Sheet) -> Text { prefix + codec.base64_url(json.encode(sheet)) }

pub fn is_stackup_link(fragment: Str) -> Bool { fragment.starts_with(prefix) }

pub fn sheet_in(fragment: Str) -> Sheet? {
  bytes = try codec.from_base64(try fragment.strip_prefix(prefix))
  json.try_decode<Sheet>(try bytes.utf8())
}

test "any name and any entry survive a link" (title: Text, row: sheet.Row) {
  sent = Sheet { title, rows: [row] }
  expect sheet_in(fragment_for(sent)) == sent
}
