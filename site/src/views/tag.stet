import ../sheet { Id, letter }

// A dimension's letter, which marks it in the fields, the drawing and the ranking.
pub view Tag(id: Id) {
  <span class="tag">{letter(id)}</span>
}
