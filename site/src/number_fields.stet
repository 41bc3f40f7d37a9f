// What each number field accepts, and the advice that it gives for anything else. People type
// millimeters, and get microns. Nothing between is a float, and a text that isn't a whole number
// of microns is refused and never rounded.
import ./chain { Finest, Length, Limits, longest }
import ./fit { Gap }
import ./millimeters { Millimeters, entry, mm }
import ./typed_limits { TypedLimits }

pub table Mistake  | advice: Str {
  blank            | "Enter a number of millimeters."
  not_a_number     | "Enter a number of millimeters, such as 12.5."
  unclear_comma    | "That comma could mark thousands or decimals. Use a point, or leave it out."
  too_fine         | "Use at most three decimals, which is one micron."
  signed_tolerance | "This takes no sign. Type limits in Size, as 12 −0.016/−0.034 or 11.966/11.984."
  signed_size      | "This takes no sign. Its direction says whether it opens or closes the gap."
  signed_finest    | "This takes no sign. It's the same over and under."
  zero             | "No shop can hold zero. Enter 0.001 or more."
  too_long         | "That can be at most 10000 mm."
  gap_too_wide     | "That has to be within 5000 mm of zero."
  below_smallest   | "That can't be less than the smallest gap."
  unused_limits    | "Press Enter to use these limits."
  not_limits       | "Type limits as 11.966/11.984, or as 12 −0.016/−0.034."
  fraction         | "That could be a fraction. Use decimals, as in 0.375 for a size or 3.0/8.0 for limits."
  signed_limit     | "A limit takes no sign. Deviations follow a size and a space, as in 0 +0.010/−0.010."
  needs_sign       | "A deviation needs a plus or a minus unless it's zero, as in 12 +0.018/0."
  middle_negative  | "The middle of these limits can't be below zero."
  middle_too_long  | "The middle of these limits can be at most 10000 mm."
}

// Size takes a length. It takes limits too, but those give no size until they've been used.
pub fn read_size(typed: Str) -> Length {
  if typed.has('/') {
    _ = read_limits(typed)
    fail Mistake.unused_limits
  }

  Number(plain_spaces(typed)).length(if_signed: :signed_size)
}

// Over and Under take a length. A drawing's deviations, such as +0.018/0, are pointed to Size.
pub fn read_tolerance(typed: Str) -> Length {
  number = Number(plain_spaces(typed))
  if typed.has('/') and number.is_signed() { fail Mistake.signed_tolerance }
  number.length(if_signed: :signed_tolerance)
}

pub fn read_finest(typed: Str) -> Finest {
  length = Number(plain_spaces(typed)).length(if_signed: :signed_finest)
  Finest.of(length) else fail Mistake.zero
}

// Either end of the gap may have a sign. It's for the sheet to see that the two are in order.
pub fn read_gap(typed: Str) -> Gap {
  Gap.of(Number(plain_spaces(typed)).microns()) else fail Mistake.gap_too_wide
}

// Two limits, as in 11.966/11.984, or a size and two deviations, as in 12 −0.016/−0.034.
pub fn read_limits(typed: Str) -> TypedLimits {
  (first, second) = read_pair(plain_spaces(typed)) catch mistake {
    fail if mistake is :blank | :not_a_number { Mistake.not_limits } else { mistake }
  }

  if first + second < 0 { fail Mistake.middle_negative }
  if first + second > 2 * longest { fail Mistake.middle_too_long }
  Limits { low: min(first, second), high: max(first, second) }
}

// The two limits, in the order that they were typed.
fn read_pair(text: Str) -> (Int, Int) {
  (before, some(after)) = text.cut('/') else fail Mistake.not_limits
  if before.trim().cut(' ') is (size, some(deviation)) {
    base = Number(size).length(if_signed: :signed_size)
    return (base + read_deviation(deviation), base + read_deviation(after))
  }

  (first, second) = (Number(before), Number(after))
  pair = (first.length(if_signed: :signed_limit), second.length(if_signed: :signed_limit))
  if not first.has_decimals() and not second.has_decimals() { fail Mistake.fraction }
  pair
}

// How far a limit lies above a size, or below it if that's negative.
fn read_deviation(text: Str) -> Int {
  number = Number(text)
  microns = number.microns()
  if microns != 0 and not number.is_signed() { fail Mistake.needs_sign }
  if not (-longest <= microns <= longest) { fail Mistake.too_long }
  microns
}

// What's copied from a drawing or a catalog may have no-break or thin spaces. They're replaced in
// the field's whole text, since a space may be what separates two numbers.
fn plain_spaces(typed: Str) -> Text {
  typed.replace("\u{a0}", " ").replace("\u{2009}", " ").replace("\u{202f}", " ")
}

// What was typed for one number, spelled with a point for its comma and a hyphen for any minus.
type Number { text: Text, has_unclear_comma: Bool }

// The comma is judged by the bytes that follow it, where an en dash counts as one and a real minus
// as three. So "1,e−3" is a number, and "1,e-3" is unclear.
fn Number.new(typed: Str) -> Number {
  without_en_dashes = typed.trim().replace("\u{2013}", "-")
  Number {
    text: without_en_dashes.replace("−", "-").replace(",", "."),
    has_unclear_comma: could_be_thousands(without_en_dashes),
  }
}

// "0,025" and "12,5" can only be decimals, but "1,250" could be either.
fn could_be_thousands(text: Str) -> Bool {
  (whole, some(rest)) = text.cut(',') else return false
  rest.size == 3 and whole.bytes.any(digit => digit is '1'..='9')
}

fn Number.is_signed(self) -> Bool { @text.bytes.first() is some('+' | '-') }

fn Number.has_decimals(self) -> Bool {
  (_, some(decimals)) = @text.cut('.') else return false
  decimals.bytes.first() is some('0'..='9')
}

fn Number.microns(self) -> Int {
  if @text.is_blank() { fail Mistake.blank }
  if @has_unclear_comma { fail Mistake.unclear_comma }
  if Millimeters.read(@text) is some(length) { return length.units }
  is_too_fine = @text.to_float() is some(length) and length.abs() < 1.0e9
  fail if is_too_fine { Mistake.too_fine } else { Mistake.not_a_number }
}

// A plus is refused too, since "+0.01" as an undersize could mean the opposite of "0.01".
fn Number.length(self, if_signed: Mistake) -> Length {
  microns = @microns()
  if @is_signed() { fail if_signed }
  Length.of(microns) else fail Mistake.too_long
}

// Whatever the page writes in a field reads back as the same number.
pub proof fn a_length_reads_back(length: Length) {
  claim read_size(entry(length)) == length and read_tolerance(entry(length)) == length
  claim if length > 0 { read_finest(entry(length)) == length }

  an_entry_reads_back(length)
}

pub proof fn a_gap_reads_back(gap: Gap) {
  claim read_gap(entry(gap)) == gap

  an_entry_reads_back(gap)
}

proof fn an_entry_reads_back(microns: Int) {
  require -longest <= microns <= longest

  spec text = entry(microns)
  claim plain_spaces(text) == text and not text.has('/')
  claim Number(text).text == text and Number(text).microns() == microns
  claim text.size > 0 and (microns < 0 or text[0] is '0'..='9')

  prove every c in text.bytes { c is '0'..='9' | '.' | '-' }
  ascii_is_plain(text)
  prove text.trim() == text
  prove not text.is_blank()
  prove text.replace("−", "-") == text
}

// How the page writes a length: with decimals, and with nothing that could split it or be a sign.
pub proof fn a_length_is_written_plainly(length: Length) {
  spec text = entry(length)
  claim mm(length) == text and text.trim() == text and text.size > 0
  claim every c in text.bytes { c is '0'..='9' | '.' }
  claim Number(text).has_decimals()

  an_entry_reads_back(length)
  prove every c in text.bytes { c is '0'..='9' | '.' }
}

proof fn ascii_is_plain(text: Str) {
  require every c in text.bytes { c < 128 }
  claim plain_spaces(text) == text and text.replace("\u{2013}", "-") == text
}

pub proof fn two_limits_are_read_in_either_order(text: Str, first: Length, second: Length) {
  require text == "{entry(first)}/{entry(second)}"
  claim read_limits(text) == Limits { low: min(first, second), high: max(first, second) }

  a_length_reads_back(first)
  a_length_reads_back(second)
  a_length_is_written_plainly(first)
  ascii_is_plain(text)
  prove text.cut('/').0 == entry(first) and text.cut('/').1 == entry(second)
}

pub proof fn deviations_are_added_to_the_size(text: Str, size: Length, first: Str, second: Str) {
  require plain_spaces(text) == "{entry(size)} {first}/{second}"
  require read_deviation(first) succeeds and read_deviation(second) succeeds
  require first.trim() == first and not first.has('/')

  spec one = size + read_deviation(first)
  spec other = size + read_deviation(second)
  claim (read_limits(text) succeeds) == (0 <= one + other <= 2 * longest)
  claim if read_limits(text) succeeds {
    read_limits(text).low == min(one, other) and read_limits(text).high == max(one, other)
  }

  a_length_reads_back(size)
  a_length_is_written_plainly(size)
  before = plain_spaces(text).cut('/').0
  prove before == "{entry(size)} {first}" and plain_spaces(text).cut('/').1 == second
  prove before.trim() == before
  prove before.cut(' ').0 == entry(size) and before.cut(' ').1 == first
}
