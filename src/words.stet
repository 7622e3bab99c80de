// What people have to put in words. The saved types only rule out whitespace, and can't be narrowed
// without making some saved rows unreadable, so new text is tested here.
import calls
import unicode

// Whether there's a letter or a digit to read. A few letters, such as U+3164, are invisible.
pub fn has_words(text: Str) -> Bool {
  for char in text.chars {
    is_legible = unicode.is_letter(char) or unicode.is_digit(char)
    if is_legible and not unicode.is_default_ignorable(char) { return true }
  }

  false
}

// Refuses the call otherwise. The message is shown at the form's `field`, or else at its end.
pub fn check_given(text: Str, message: Str, field: Str? = none) {
  claim succeeds == has_words(text)

  if not has_words(text) { fail calls.invalid(message, field: field) }
}
