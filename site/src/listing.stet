// How the menu lists the saved stack-ups, so that each can be told from the others.
import unicode
import ./shelf { Entry }

pub data Line { key id: Int, label: Text }

// The first stack-up with a name shows it as it is, and each later one gets the next free number.
pub fn lines(entries: [Entry]) -> List<Line> {
  claim result.size == entries.size
  claim every at, line in result {
    line.id == entries[at].id and is_label_for(line.label, entries, at)
  }

  // The harm to rule out: someone opens or deletes one stack-up, taking it for another.
  claim result.all_distinct(line => reading(line.label))

  var taken = Set.of(entries.map(entry => reading(entry.sheet.name())))
  var last_numbers = Map<Text, Int>(), listed = List<Line>()
  for at, entry in entries {
    invariant listed.size == at and listed.all_distinct(line => reading(line.label))
    invariant every i, line in listed {
      line.id == entries[i].id
        and is_label_for(line.label, entries, i)
        and taken.has(reading(line.label))
    }

    // A name is kept free until the first stack-up that has it is reached.
    invariant every other in entries {
      own = reading(other.sheet.name())
      taken.has(own)
        and last_numbers.has(own) == (any i in 0..at { reading(entries[i].sheet.name()) == own })
        and (last_numbers.has(own) or every line in listed { reading(line.label) != own })
    }

    name = entry.sheet.name()
    var number = 1, label = copy name
    if last_numbers.get(reading(name)) is some(last) {
      number = last + 1
      while taken.has(reading(numbered(name, number))) { number += 1 }
      label = numbered(name, number)
      taken.add(reading(label))
    }

    last_numbers[reading(name)] = number
    listed.push(Line { id: entry.id, label })
  }

  listed
}

fn numbered(name: Str, number: Int) -> Text { "{name} ({number})" }

// What can be seen of a text. A run of spaces shows as one, some characters don't show at all, and
// an accent looks the same however it was typed.
fn reading(text: Str) -> Text {
  visible = unicode.split_where(text, unicode.is_default_ignorable).join("")
  unicode.nfc(unicode.words(visible).join(" "))
}

spec fn is_label_for(label: Str, entries: [Entry], at: Int) -> Bool {
  name = entries[at].sheet.name()
  is_first = every earlier in 0..at { reading(entries[earlier].sheet.name()) != reading(name) }
  if is_first { label == name } else { label.starts_with("{name} (") }
}
