// Shows a name exactly, where an invisible character or a look-alike could pass for another name.

// Each character outside ASCII's space to tilde is shown by its code, as in "East<U+200E>".
pub fn quoted(name: Str) -> Text {
  var words: Text = "\""
  for letter in name.chars {
    if letter is ' '..='~' {
      words.push_char(letter)
    } else {
      words.add("<U+{Int(letter).hex(4).upper_ascii()}>")
    }
  }

  words + "\""
}
