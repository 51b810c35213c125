// Checks that a listener can tell the district's phrases apart. Grouping only survives in the words
// if each run of words splits into phrases in one way, and each phrase has one role.
import ./mistakes { Invalid }
import ./numbers
import ./speech
import ./symbols { Symbol }
import ./voice { Voice }

// Phrases with one role may sound alike, since swapping them leaves the grouping as it was.
type Role =
  | value
  | part_of_value    // such as "hundred", which as a word for pi would make 2pi sound like 200
  | hidden_fraction  // which has to differ from a value, or (1/2)/3 would sound like 1/(2/3)
  | hidden_sign
  | unit
  | root
  | opening
  | closing
  | fixed  // the program's own words between values, such as "and"
  | only(Symbol)

data Entry { sound: List<Text>, role: Role }

// Where a phrase stands for every whole number, a unit is only singular in a measure that describes
// a thing.
pub fn has_singulars(voice: Voice) -> Bool {
  voice.neutral_for_kind(:numbers) is not some(:words(_))
}

// `singulars` has the units that are said in the singular even so.
pub fn check(voice: Voice, singulars: [Text] = []) {
  entries = entries_of(voice, singulars)
  for at, entry in entries {
    if entries[..at].any(
      other => other.sound == entry.sound and not can_share(entry.role, other.role)
    ) {
      fail Invalid { message: "the rules give \"{entry.sound.join(" ")}\" two meanings" }
    }
  }

  if run_with_two_splits(Set.of(entries.map(entry => entry.sound)).keys()) is some(run) {
    fail Invalid {
      message: "with the rules' phrases, \"{run.join(" ")}\" can be heard in two ways",
    }
  }
}

fn can_share(a: Role, b: Role) -> Bool {
  a == b or is_negative_and_sign(a, b) or is_negative_and_sign(b, a)
}

// A listener knows these apart by whether a value came just before, as in "two minus minus three".
fn is_negative_and_sign(a: Role, b: Role) -> Bool {
  a is :only(:negative) and b is :hidden_sign | :only(:minus)
}

fn entries_of(voice: Voice, singulars: [Text]) -> List<Entry> {
  var phrases = List<(Text, Role)>()
  for word in numbers.all_words() { phrases.push((word, :part_of_value)) }
  for letter in 'a'..='z' { phrases.push(("{letter}", :value)) }
  for word in ["capital", "oh", "o'clock"] { phrases.push((word, :part_of_value)) }
  for word in ["and", "squared", "cubed"] { phrases.push((word, :fixed)) }
  for word in numbers.ordinal_words { phrases.push(("to the {word} power", :fixed)) }
  for symbol in Symbol.all {
    phrases.push((voice.symbol_words(symbol), role_of(voice, symbol)))
  }

  for unit, _ in voice.rules.units {
    if has_singulars(voice) or singulars.has(unit) {
      phrases.push((voice.unit_words(unit, is_singular: true), :unit))
    }

    phrases.push((voice.unit_words(unit, is_singular: false), :unit))
  }

  for topic in voice.tested {
    if topic is :number(kind) and voice.neutral(topic) is some(:words(words)) {
      phrases.push((words, if kind is :fractions { :hidden_fraction } else { :value }))
    }
  }

  phrases.map(((words, role)) => Entry { sound: speech.heard_words(words), role })
}

fn role_of(voice: Voice, symbol: Symbol) -> Role {
  match symbol {
    :pi | :blank => :value
    :percent => :unit
    :square_root | :cube_root | :absolute => :root
    :open_round | :open_square | :start_group => :opening
    :close_round | :close_square | :end_group => :closing
    else => if symbol.is_sign() and voice.tested.has(:symbol(symbol)) {
      :hidden_sign
    } else {
      :only(symbol)
    }
  }
}

// Two ways to split `run` into phrases, of which one still has to account for the words in `ahead`.
data Race { run: List<Text>, ahead: List<Text> }

// The Sardinas-Patterson test, for phrases that are all different. It ends since `ahead` is always
// the end of a phrase, and none is tried twice.
fn run_with_two_splits(phrases: [List<Text>]) -> List<Text>? {
  var races = Deque<Race>(), tried = Set<List<Text>>()
  for long in phrases {
    for short in phrases {
      if after(long, short) is some(ahead) { races.push_back(Race { run: long, ahead }) }
    }
  }

  while races.pop_front() is some(race) {
    if tried.has(race.ahead) { continue }
    tried.add(race.ahead)
    for phrase in phrases {
      if phrase == race.ahead { return race.run }
      if after(race.ahead, phrase) is some(ahead) { races.push_back(Race { run: race.run, ahead }) }
      if after(phrase, race.ahead) is some(ahead) {
        races.push_back(Race { run: race.run + ahead, ahead })
      }
    }
  }

  none
}

// Returns none unless `words` begins with `start` and goes on.
fn after(words: [Text], start: [Text]) -> List<Text>? {
  if start.size < words.size and words[..start.size] == start {
    copy words[start.size..]
  } else {
    none
  }
}
