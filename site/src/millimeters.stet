// People type and read millimeters, and the rules work in microns. Nothing between is a float, and
// an entry that isn't a whole number of microns is refused and never rounded.
import ./chain { Finest, Length, longest }
import ./fit { Gap }

type Millimeters = Decimal(3)

pub table Mistake | advice: Str {
  blank           | "Enter a number of millimeters."
  not_a_number    | "Enter a number of millimeters, such as 12.5."
  unclear_comma   | "That comma could mark thousands or decimals. Use a point, or leave it out."
  too_fine        | "Use at most three decimals, which is one micron."
  signed          | "This takes no sign. Type limits in Size, as 12 −0.016/−0.034 or 11.966/11.984."
  signed_size     | "This takes no sign. Its direction says whether it opens or closes the gap."
  signed_finest   | "This takes no sign. It's the same over and under."
  zero            | "No shop can hold zero. Enter 0.001 or more."
  too_long        | "That can be at most 10000 mm."
  gap_too_wide    | "That has to be within 5000 mm of zero."
  below_smallest  | "That can't be less than the smallest gap."
  unused_limits   | "Press Enter to use these limits."
  not_limits      | "Type limits as 11.966/11.984, or as 12 −0.016/−0.034."
  fraction        | "That could be a fraction. Use decimals, as in 0.375 for a size or 3.0/8.0 for limits."
  signed_limit    | "A limit takes no sign. Deviations follow a size and a space, as in 0 +0.010/−0.010."
  needs_sign      | "A deviation needs a plus or a minus unless it's zero, as in 12 +0.018/0."
  middle_negative | "The middle of these limits can't be below zero."
  middle_too_long | "The middle of these limits can be at most 10000 mm."
}

// How a length is written in a field.
pub fn entry(microns: Int) -> Text {
  claim result == fixed_point_text(microns, 3)

  Millimeters.units(microns).text()
}

// How a length is shown, with a real minus sign.
pub fn mm(microns: Int) -> Text { entry(microns).replace("-", "−") }

pub fn read_length(text: Str) -> Length {
  microns = read(text)

  // A plus is refused too, since "+0.01" as an undersize could mean the opposite of "0.01".
  if is_signed(text) { fail Mistake.signed }
  Length.of(microns) else fail Mistake.too_long
}

// How far a limit lies above a size, or below it if that's negative.
pub fn read_deviation(text: Str) -> Int {
  microns = read(text)
  if microns != 0 and not is_signed(text) { fail Mistake.needs_sign }
  if not (-longest <= microns <= longest) { fail Mistake.too_long }
  microns
}

pub fn read_finest(text: Str) -> Finest { Finest.of(read_length(text)) else fail Mistake.zero }

pub fn read_gap(text: Str) -> Gap { Gap.of(read(text)) else fail Mistake.gap_too_wide }

fn read(typed: Str) -> Int {
  text = plain(typed)
  if text.is_blank() { fail Mistake.blank }
  if could_be_thousands(text.trim()) { fail Mistake.unclear_comma }
  number = respell(text)
  if Millimeters.read(number) is some(length) { return length.units }
  is_too_fine = number.to_float() is some(length) and length.abs() < 1.0e9
  fail if is_too_fine { Mistake.too_fine } else { Mistake.not_a_number }
}

pub fn is_signed(text: Str) -> Bool { respell(text).bytes.first() is some('+' | '-') }

pub fn has_decimals(text: Str) -> Bool {
  (_, some(decimals)) = respell(text).cut('.') else return false
  decimals.bytes.first() is some('0'..='9')
}

// What's copied from a drawing or a catalog may have en dashes, and no-break or thin spaces.
pub fn plain(text: Str) -> Text {
  text
    .replace("\u{2013}", "-")
    .replace("\u{a0}", " ")
    .replace("\u{2009}", " ")
    .replace("\u{202f}", " ")
}

fn respell(text: Str) -> Text { plain(text).trim().replace("−", "-").replace(",", ".") }

// "0,025" and "12,5" can only be decimals, but "1,250" could be either.
fn could_be_thousands(text: Str) -> Bool {
  (whole, some(rest)) = text.cut(',') else return false
  rest.size == 3 and whole.bytes.any(digit => digit is '1'..='9')
}

// Whatever the page writes in a field reads back as the same number.
pub proof fn a_length_reads_back(length: Length) {
  claim read_length(entry(length)) == length

  an_entry_reads_back(length)
}

pub proof fn a_gap_reads_back(gap: Gap) {
  claim read_gap(entry(gap)) == gap

  an_entry_reads_back(gap)
}

proof fn an_entry_reads_back(microns: Int) {
  require -longest <= microns <= longest

  spec text = entry(microns)
  claim respell(text) == text and read(text) == microns
  claim text.size > 0 and (microns < 0 or text[0] is '0'..='9')

  prove every c in text.bytes { c is '0'..='9' | '.' | '-' }
  ascii_is_plain(text)
  prove text.trim() == text
  prove not text.is_blank()
  prove text.replace("−", "-") == text
}

// How the page writes a length: with decimals, and with nothing that could split it or be a sign.
pub proof fn a_length_is_written_plainly(length: Length) {
  spec text = entry(length)
  claim mm(length) == text and text.trim() == text and text.size > 0
  claim every c in text.bytes { c is '0'..='9' | '.' }
  claim has_decimals(text)

  an_entry_reads_back(length)
  prove every c in text.bytes { c is '0'..='9' | '.' }
}

pub proof fn ascii_is_plain(text: Str) {
  require every c in text.bytes { c < 128 }
  claim plain(text) == text
}
