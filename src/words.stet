// Splits lower-case text into words. A word is a run of an alphabet's characters.
import unicode

pub type Alphabet =
  // For a course's figures, which may run into its words, as in "600ft" or "45ºe". Unicode calls
  // that º a letter.
  | a_to_z
  // For prose, where a name may have accents, so that "arc" isn't found in "arcángel".
  | all_letters
  // For telling which word comes next, where a number mustn't be skipped.
  | a_to_z_and_digits

fn Alphabet.has(self, char: Char) -> Bool {
  match self {
    :a_to_z => char is 'a'..='z'
    :all_letters => unicode.is_letter(char)
    :a_to_z_and_digits => char is 'a'..='z' | '0'..='9'
  }
}

// `start` is its offset in the whole text, and `gap` is what lies between it and the word before.
pub data Word { text: Str, start: Size, gap: Str }

pub type Words { text: Str, alphabet: Alphabet, at: Size = 0 }

// They're found one at a time, so taking the first few of a long text is quick.
pub fn words_in(text: Str, alphabet: Alphabet) -> Words { Words { text, alphabet } }

pub Words is Iterator {
  fn next(edit self) -> Word? {
    gap_start = @at
    start = @end_of_run(gap_start, is_word: false)
    @at = @end_of_run(start, is_word: true)
    if start == @at { return none }
    Word { text: @text[start..@at], start, gap: @text[gap_start..start] }
  }
}

// Where a word ends, or a gap.
inline fn Words.end_of_run(self, start: Size, is_word: Bool) -> Size {
  var end = start
  while @text.bytes.decode_char(end) is some((char, size)) and @alphabet.has(char) == is_word {
    end += size
  }

  end
}
