import ../rules/values

// An error's message, with a label in place of each value that was masked.
pub view Message(text: Str) {
  <span class="message">
    for at, piece in values.pieces_of(text) key at {
      if piece.value is some(value) { <mark>{value.name}</mark> } else { {piece.text} }
    }
  </span>
}
