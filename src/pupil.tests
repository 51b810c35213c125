// A pupil, for the tests to read to. It gets only the English words, and works out the grouping
// from them. It shares no table with the program, so a slip in one isn't repeated in the other.
import ./notation { Expr }

// What a word or a phrase does in an expression.
pub type Sound =
  | number           // a word of a number or a time
  | parts            // such as "thirds"
  | named_fraction   // a number and its parts
  | places           // such as "tenths", to a pupil who has learned place value
  | decimal          // a place-value name
  | price            // dollars and cents together
  | hidden_number    // a neutral phrase for one
  | hidden_fraction  // the same
  | letter           // or pi, or a blank
  | sign(Rank)
  | negative
  | dash(Rank)  // a sign after a value, and otherwise "negative"
  | unit
  | joint  // the "and" of a mixed number
  | over
  | power
  | named_power
  | root
  | open
  | close
  | start_group
  | end_group
  | announcement  // of a fraction that stands by itself

// The order of operations, from the last that's done to the first.
pub type Rank = list | comparison | ratio | sum | product

// What the pupil has understood: the grouping alone.
pub type Tree =
  | value
  | decimal  // or the fraction that has its words
  | hidden_fraction
  | pair(Tree, Tree)
  | after_operator(Tree)  // such as a root's
  | before_unit(Tree)

// Phrases that have one sound, with a comma between them.
pub type Lesson = (Text, Sound)

const number_words = "zero, one, two, three, four, five, six, seven, eight, nine, ten, eleven, "
  + "twelve, twenty, thirty, forty, fifty, seventy, hundred, thousand, point, oh, o'clock"

const english: List<Lesson> = [
  (number_words, :number),
  ("half, halves, third, thirds, fourth, fourths, fifth, fifths, seventh, sevenths", :parts),
  ("hundredth, hundredths", :parts),
  ("f, i, n, p, t, x, y, capital a, pi, blank", :letter),
  ("comma", :sign(:list)),
  ("equals, is less than, is less than or equal to", :sign(:comparison)),
  ("to", :sign(:ratio)),
  ("plus, minus", :sign(:sum)),
  ("times, divided by", :sign(:product)),
  ("negative", :negative),
  ("percent, foot, feet, inch, inches, dollar, dollars, cent, cents", :unit),
  ("square foot, square feet, square inch, square inches, cubic foot, cubic feet", :unit),
  ("cubic inch, cubic inches", :unit),
  ("and", :joint),
  ("over", :over),
  ("to the power of", :power),
  ("squared, cubed, to the first power, to the second power, to the third power", :named_power),
  ("to the fifth power, to the seventh power", :named_power),
  ("the square root of, the absolute value of", :root),
  ("open parenthesis, open bracket", :open),
  ("close parenthesis, close bracket", :close),
  ("the quantity", :start_group),
  ("end quantity", :end_group),
  ("the fraction", :announcement),
]

pub type Pupil { phrases: Map<List<Text>, Sound> }

// A pupil who knows the standard words, and the district's own.
pub fn Pupil.new(lessons: [Lesson]) -> Pupil {
  var phrases = Map<List<Text>, Sound>()
  for (known, sound) in english + lessons {
    for phrase in known.split(',') { phrases[plain_words(phrase)] = sound }
  }

  Pupil { phrases }
}

// No comma, hyphen or capital can be relied on to be heard.
fn plain_words(text: Str) -> List<Text> {
  text.lower_ascii().replace("-", " ").replace(",", " ").words().map(word => "{word}")
}

pub fn Pupil.sounds(self, text: Str) -> List<Sound> {
  words = plain_words(text)
  var sounds = List<Sound>(), at = 0
  while at < words.size {
    var size = min(6, words.size - at)
    while not @phrases.has(words[at..at + size]) {
      size -= 1
      if size == 0 { panic("the pupil doesn't know '{words[at]}' in: {text}") }
    }

    sound = @phrases[words[at..at + size]]
    if sounds.last() is some(:number) and sound is :number | :parts {
      if sound is :parts { sounds[sounds.size - 1] = :named_fraction }
    } else if sounds.last() is some(:number) and sound is :places {
      sounds.truncate(sounds.size - if sounds is [.., :number, :joint, :number] { 3 } else { 1 })
      sounds.push(:decimal)
    } else if words[at] is "cent" | "cents" and sounds is [.., :number, :unit, :joint, :number] {
      sounds.truncate(sounds.size - 4)
      sounds.push(:price)
    } else {
      sounds.push(sound)
    }

    at += size
  }

  sounds
}

// Returns none if the sounds aren't one expression, or if people take them in two ways: a chain of
// "over" or of powers, or more than one value straight after "over", a power or a root.
pub fn understand(sounds: [Sound]) -> Tree? {
  var ear = Ear { rest: sounds }
  tree = try ear.chain(0)
  if ear.rest.is_empty() { tree } else { none }
}

// `is_open_ended` is whether what comes next could be a part of the last exponent or root.
type Ear { rest: [Sound], is_open_ended: Bool = false }

fn Ear.next(edit self) -> Sound? {
  sound = try @rest.first()
  @rest = @rest[1..]
  sound
}

fn Ear.eat(edit self, sound: Sound) -> Bool { @rest.first() == sound and @next() is not none }

fn Ear.eat_negative(edit self) -> Bool {
  @rest.first() is some(:negative | :dash(_)) and @next() is not none
}

fn Ear.chain(edit self, loosest: Int) -> Tree? {
  var left = try @signed()
  while @rest.first() is some(:sign(rank) | :dash(rank)) and Int(rank) >= loosest {
    _ = @next()
    left = :pair(left, try @chain(Int(rank) + 1))
  }

  left
}

fn Ear.signed(edit self) -> Tree? {
  if @eat_negative() { return :after_operator(try @signed()) }
  var left = try @measure(), last = left
  while last is :before_unit(_) and @is_at_amount() {
    last = try @measure()
    left = :pair(left, last)
  }

  left
}

fn Ear.is_at_amount(self) -> Bool {
  @rest.first() is some(:number | :named_fraction | :decimal | :hidden_number | :hidden_fraction)
    or @is_at_factor()
}

fn Ear.is_at_factor(self) -> Bool { @rest.first() is some(:letter | :open | :start_group) }

fn Ear.measure(edit self) -> Tree? {
  amount = try @amount()
  if @eat(:unit) { :before_unit(amount) } else { amount }
}

fn Ear.amount(edit self) -> Tree? {
  if @rest is [:number | :hidden_number, :joint, ..] {
    @rest = @rest[2..]
    if @eat(:named_fraction) { return :pair(:value, :pair(:value, :value)) }
    [:number | :hidden_number, :over, :number | :hidden_number, ..] = @rest else return none
    @rest = @rest[3..]
    return :pair(:value, :pair(:value, :value))
  }

  var top = try @factors()
  if @rest is [:unit, :over, ..] and not @is_open_ended and @eat(:unit) { top = :before_unit(top) }
  if not @eat(:over) { return top }
  :pair(top, if @eat_negative() { :after_operator(try @one_value()) } else { try @power() })
}

fn Ear.factors(edit self) -> Tree? {
  var left = try @power()
  while @is_at_factor() and not @is_open_ended { left = :pair(left, try @power()) }
  left
}

fn Ear.power(edit self) -> Tree? {
  is_root = @eat(:root)
  base = if is_root { Tree.after_operator(try @one_value()) } else { try @atom() }
  is_long = not is_root and @eat(:power)
  tree = if is_long {
    Tree.pair(base, try @one_value())
  } else if not is_root and @eat(:named_power) {
    :pair(base, :value)
  } else {
    base
  }

  @is_open_ended = is_root or is_long
  tree
}

fn Ear.one_value(edit self) -> Tree? {
  if @eat_negative() or @eat(:root) { :after_operator(try @one_value()) } else { @atom() }
}

fn Ear.atom(edit self) -> Tree? {
  match try @next() {
    :number | :hidden_number | :letter => :value
    :named_fraction => :pair(:value, :value)
    :decimal => :decimal
    :hidden_fraction => :hidden_fraction
    :price => :before_unit(:value)
    :open => @inside(:close)
    :start_group => @inside(:end_group)
    else => none
  }
}

fn Ear.inside(edit self, closing: Sound) -> Tree? {
  tree = try @chain(0)
  if @eat(closing) { tree } else { none }
}

// Whether the expression is grouped as the pupil took it to be.
pub fn Tree.is_grouping_of(self, expr: Expr) -> Bool {
  match (expr, self) {
    (:enclosed(_, inside, _), _) => @is_grouping_of(inside)
    (:number(_) | :letter(_) | :symbol(_) | :unit(_) | :time(_, _), :value) => true
    (:number(_) | :fraction(:number(_), :number(_)), :decimal) => true
    (:mixed(_, _), :hidden_fraction) => true
    (:fraction(top, bottom), :hidden_fraction) => is_one_value(top) and is_one_value(bottom)
    (:mixed(_, fraction), :pair(:value, heard)) => heard.is_grouping_of(fraction)
    (:prefix(_, inside), :after_operator(heard)) => heard.is_grouping_of(inside)
    (:percent(amount) | :measure(amount, _), :before_unit(heard)) => heard.is_grouping_of(amount)

    // The sign of -2sqrt(3) may go with its first factor.
    (:prefix(:negative, :implied(left, right)), :pair(first, second)) =>
      first.is_grouping_of(:prefix(:negative, left)) and second.is_grouping_of(right)
    (
      :binary(left, _, right)
        | :implied(left, right)
        | :fraction(left, right)
        | :power(left, right)
        | :measures(left, right),
      :pair(first, second),
    ) => first.is_grouping_of(left) and second.is_grouping_of(right)
    else => false
  }
}

// A negative number is one value.
fn is_one_value(expr: Expr) -> Bool {
  Tree.value.is_grouping_of(expr)
    or (expr is :prefix(:negative, operand) and Tree.value.is_grouping_of(operand))
}

fn understood(text: Str) -> Tree? { understand(Pupil([]).sounds(text)) }

test understood {
  "one plus two times X"         => :pair(:value, :pair(:value, :value))
  "twenty-one minus two minus X" => :pair(:pair(:value, :value), :value)
  "negative one over X, feet"    => :after_operator(:before_unit(:pair(:value, :value)))
  "one over two over three"      => none
  "one over two X"               => none
  "the square root of X squared" => none
  "one plus"                     => none
}
