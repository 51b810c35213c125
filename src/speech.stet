// Text as a listener gets it.
import unicode

// The words of a text, without the capitals, hyphens and punctuation that nobody hears.
pub fn heard_words(text: Str) -> List<Text> {
  var words = List<Text>()
  for word in unicode.split_where(text, c => not unicode.is_letter(c) and c is not '\'' | '’') {
    bare = unicode.trim_where(word, c => c is '\'' | '’')
    if not bare.is_empty() { words.push(unicode.lower(bare).replace("’", "'")) }
  }

  words
}

// Greek letters and raised ones, such as π and º, are symbols to a reader of English.
pub fn is_word_letter(c: Char) -> Bool {
  unicode.category(c) is :uppercase_letter | :lowercase_letter and unicode.script(c) is :latin
}

pub fn word_count(text: Str) -> Int { heard_words(text).size }

test heard_words {
  "Twenty-one, X."     => ["twenty", "one", "x"]
  "'José’s' — o'clock" => ["josé's", "o'clock"]
  " , "                => []
}
