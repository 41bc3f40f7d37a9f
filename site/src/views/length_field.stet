// A field for a number of millimeters. Leaving it tidies the sheet's numbers.
import ../number_fields { Mistake }
import ../state/edits

// `on.input` hears each change to the text, and `on.enter` the Enter key. A phone's decimal keypad
// has no minus key, so a field that may be negative gets the full one.
pub view LengthField(
  label: Str,
  hint: Str,
  text: Str,
  mistake: Mistake?,
  sign: Str = "",
  may_be_negative: Bool = false,
  on.input: Text,
  on.enter,
) {
  <div class="length" class.blank={mistake == :blank}>
    <span aria-hidden="true">{sign}</span>
    <input
      aria-label={label}
      aria-invalid={is_wrong(mistake)}
      placeholder={hint}
      inputmode={if may_be_negative { "text" } else { "decimal" }}
      autocomplete="off"
      spellcheck="false"
      value={text}
      on.input={on.input(value)}
      on.keydown.enter={on.enter()}
      on.blur={if not is_caret_in_a_length() { edits.finish_typing() }}
    />
  </div>
}

// A field is blurred when its window is left too, but then it keeps the caret, and may be half
// typed.
fn is_caret_in_a_length() -> Bool {
  Window.find(".length input", "").any(((_, has_focus)) => has_focus)
}

// A field that's only waiting to be filled in, or for its limits to be used, isn't scolded.
pub fn is_wrong(mistake: Mistake?) -> Bool { mistake is not (none | some(:blank | :unused_limits)) }
