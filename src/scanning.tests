test "any text can be searched for numbers" (text: Text) {
  for number in numbers_in(text) { expect text[number.start].is_digit() }
  for span in letters_in(text) {
    expect text[span.start].is_letter() and text[span.end - 1].is_letter()
  }
}
