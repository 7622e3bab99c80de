// What people have to put in words. The saved types only rule out whitespace, and can't be narrowed
// without making some saved rows unreadable, so new text is tested here.
import unicode

// Whether there's a letter or a digit to read. A few letters, such as U+3164, are invisible.
pub fn has_words(text: Str) -> Bool {
  for char in text.chars {
    is_legible = unicode.is_letter(char) or unicode.is_digit(char)
    if is_legible and not unicode.is_default_ignorable(char) { return true }
  }

  false
}
