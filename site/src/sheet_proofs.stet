// What a change to the sheet does to the answer. These start from the fields as they're typed.
import ./sheet { Sheet }
import ./stackup { read }

// Leaving a field rewrites every number. That never changes the stack-up that they're read as, from
// which every figure comes, and it neither makes an answer appear nor takes one away.
pub proof fn tidying_never_changes_the_answer(sheet: Sheet) {
  claim read(sheet.tidied()) == read(sheet)
}
