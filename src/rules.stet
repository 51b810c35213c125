// Reads the district's speaking rules, which are set by grade.
import unicode
import ./mistakes { Invalid, Mistakes }
import ./speech
import ./style { FractionStyle, PowerStyle, Style }
import ./symbols { Symbol }
import ./units { UnitName, Units }

pub type Grade = Int where 0 <= it <= 12  // Kindergarten is 0.

pub fn parse_grade(text: Str) -> Grade? {
  if text == "K" { 0 } else { Grade.of(try text.parse_digits(10)) }
}

pub fn grade_label(grade: Grade) -> Text {
  if grade == 0 { "K" } else { "{grade}" }
}

// Something whose reading a skill may test.
pub type Topic = number(NumberKind) | units | symbol(Symbol)

pub type NumberKind =
  | numbers  // of any kind
  | decimals
  | fractions
  | times

pub fn Topic.key(self) -> Text {
  match self {
    :number(kind) => kind.name
    :units => "units"
    :symbol(symbol) => symbol.key
  }
}

// What's said for a topic in a question that tests it. Only numbers are read digit by digit.
pub type Neutral = words(Text) | digit_by_digit

pub type TableStyle =
  | labeled  // each cell comes after its heading
  | plain    // the headings are only read at the start

// What a pause comes after, and its length where the district gives none.
pub table Pause | standard: Seconds {
  number        | 1
  text          | 2
  row           | 1
  choice        | 2
}

pub type Seconds = Int where 0 <= it <= 3600
pub type Pace = Int where 1 <= it <= 1000  // in words a minute

// The rules of one grade.
pub data Rules {
  style: Style = Style {},
  tables: TableStyle = :labeled,
  pace: Pace = 130,
  pauses: Map<Pause, Seconds> = Map(),
  words: Map<Symbol, Text> = Map(),  // where the district has its own
  units: Units = units.standard,
  skills: Map<Text, List<Topic>> = Map(),  // with what each tests the reading of
  neutral: Map<Topic, Neutral> = Map(),
}

pub fn Rules.ordinary_words(self, symbol: Symbol) -> Text { @words.get(symbol) else symbol.words }

pub fn Rules.pause_after(self, pause: Pause) -> Seconds { @pauses.get(pause) else pause.standard }

// Has an entry for each grade that the rules file mentions.
pub type Rulebook = Map<Grade, Rules>

// A line of the file: some bare words, and then some phrases in quotes.
data Line { keys: List<Str>, phrases: List<Text> }

pub fn parse(text: Str) -> Rulebook {
  var book = Rulebook(), mistakes = Mistakes {}
  var section: (Grade, Grade)? = none
  for index, raw in text.lines() {
    if raw.is_blank() or raw.trim().starts_with("#") { continue }
    read_line(edit book, edit section, raw) catch invalid {
      mistakes.add(index + 1, invalid.message)
    }
  }

  mistakes.fail_if_any()
  book
}

fn read_line(edit book: Rulebook, edit section: (Grade, Grade)?, raw: Str) {
  if raw.words().list() is ["grade" | "grades", range] {
    (first, last) = parse_grades(range)
      else fail Invalid { message: "expected a grade from K to 12, or a range such as 3-5" }

    section = (first, last)
    for grade in first..=last { _ = book.get_or_insert(grade, Rules {}) }
    return
  }

  (first, last) = section else fail Invalid { message: "expected a line such as: grades 3-5" }
  line = split_line(raw)
  for grade, edit rules in book {
    if first <= grade <= last { rules.apply(line) }
  }
}

fn parse_grades(range: Str) -> (Grade, Grade)? {
  (from, to) = range.cut('-')
  first = try parse_grade(from)
  last = try parse_grade(to else from)
  if first <= last { (first, last) } else { none }
}

fn split_line(raw: Str) -> Line {
  parts = raw.split('"').list()
  if parts.size % 2 == 0 { fail Invalid { message: "a quotation mark is missing" } }

  var phrases = List<Text>()
  for at in 1..parts.size by 2 {
    if not parts[at + 1].is_blank() {
      fail Invalid { message: "the words in quotes have to come last" }
    }

    phrases.push(speakable(parts[at]))
  }

  Line { keys: parts[0].words().list(), phrases }
}

// A phrase goes into the scripts as it is, so it has to be plain words.
fn speakable(phrase: Str) -> Text {
  is_plain = phrase.chars.all(c => speech.is_word_letter(c) or c is ' ' | '-' | '\'' | ',')
  if not is_plain or not phrase.chars.any(c => unicode.is_letter(c)) {
    fail Invalid { message: "write \"{phrase}\" in words, with no digits or symbols" }
  }

  phrase.words().list().join(" ")
}

fn Rules.apply(edit self, line: Line) {
  match (line.keys[..], line.phrases[..]) {
    (["fractions", name], []) => {
      @style.fractions = FractionStyle.from_name(name)
        else fail Invalid { message: "fractions are ordinal or over" }
    }
    (["decimals", name], []) => {
      @style.decimals = match name {
        "place-value" => :place_value
        "point" => :point
        else => fail Invalid { message: "decimals are place-value or point" }
      }
    }
    (["powers", name], []) => {
      @style.powers = PowerStyle.from_name(name)
        else fail Invalid { message: "powers are named, ordinal or long" }
    }
    (["tables", name], []) => {
      @tables = TableStyle.from_name(name)
        else fail Invalid { message: "tables are labeled or plain" }
    }
    (["pace", number], []) => {
      refusal = Invalid { message: "a pace is from 1 to 1000 words a minute" }
      @pace = Pace.of(number.to_int() else fail refusal) else fail refusal
    }
    (["pause", name, number], []) => {
      pause = Pause.from_name(name)
        else fail Invalid { message: "a pause comes after a number, text, row or choice" }
      refusal = Invalid { message: "a pause is from 0 to 3600 whole seconds" }
      @pauses[pause] = Seconds.of(number.to_int() else fail refusal) else fail refusal
    }
    (["say", key], [words]) => {
      symbol = Symbol.typed_as(key) else fail Invalid { message: "'{key}' isn't a symbol" }
      @words[symbol] = words
    }
    (["unit", _, ..], [singular, plural]) => {
      @units[unit_symbol(line.keys[1..].join(" "))] = UnitName { singular, plural }
    }
    (["skill", name], []) => @add_skill(name, [])
    (["skill", name, "tests", _, ..], []) => @add_skill(name, line.keys[3..])
    (["neutral", _, ..], [words]) => @add_neutral(line.keys[1..], :words(words))
    (["neutral", _, .., "digit-by-digit"], []) => {
      @add_neutral(line.keys[1..line.keys.size - 1], :digit_by_digit)
    }
    else => fail Invalid { message: usage(line.keys.first() else "") }
  }
}

// A second line for a skill adds to the first, so that it can't uncover what the first one hid.
fn Rules.add_skill(edit self, name: Str, keys: [Str]) {
  edit topics = @skills.get_or_insert(name, [])
  for key in keys { topics.push_unique(parse_topic(key)) }
}

fn Rules.add_neutral(edit self, keys: [Str], neutral: Neutral) {
  for key in keys {
    topic = parse_topic(key)
    if neutral is :digit_by_digit and topic is not :number(_) {
      fail Invalid { message: "'{key}' can't be read digit by digit" }
    }

    @neutral[topic] = neutral
  }
}

fn parse_topic(key: Str) -> Topic {
  if NumberKind.from_name(key) is some(kind) { return :number(kind) }
  if key == "units" { return :units }
  if Symbol.typed_as(key) is some(symbol) and symbol is not :start_group | :end_group {
    return :symbol(symbol)
  }

  fail Invalid { message: "'{key}' isn't numbers, decimals, fractions, times, units or a symbol" }
}

fn unit_symbol(text: Str) -> Text {
  if not units.may_begin(text) or Symbol.typed_as(text) is not none {
    fail Invalid { message: "'{text}' can't be a unit" }
  }

  text
}

fn usage(key: Str) -> Text {
  "expected a line such as: " + match key {
    "grade" | "grades" => "grades 3-5"
    "fractions" => "fractions over"
    "decimals" => "decimals place-value"
    "powers" => "powers long"
    "tables" => "tables plain"
    "pace" => "pace 120"
    "pause" => "pause choice 2"
    "skill" => "skill place-value tests numbers"
    "neutral" => `neutral < > "the symbol shown"`
    "unit" => `unit c "cup" "cups"`
    else => `say * "multiplied by"`
  }
}
