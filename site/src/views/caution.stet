// Something to notice before pressing the button beside it.
pub view Caution(text: Str) {
  <p class="caution">{text}</p>
}
