// Reads expressions of every kind to the pupil in pupil.tests, under many districts' rules.
import random
import ./helpers { rulebook }
import ./notation { Expr }
import ./passage { Math, Passage }
import ./pupil { Lesson, Pupil, Sound }
import ./reading
import ./rules { Rulebook }
import ./units
import ./vocabulary
import ./voice { Voice }
import ./wording { Speaker }

pub type District =
  | standard
  | long_styles
  | ordinal_powers
  | place_value
  | own_words
  | digits
  | fraction_digits
  | hidden_fractions
  | hidden_values
  | two_hidden_signs
  | all_hidden

// The district's rules for a skill named s, and the words that its pupils have learned.
fn District.details(self) -> (Text, List<Lesson>) {
  match self {
    :standard => ("", [])
    :long_styles => ("fractions over\npowers long", [])
    :ordinal_powers => ("powers ordinal", [])
    :place_value => ("decimals place-value", [("tenth, tenths, hundredth, hundredths", :places)])
    :own_words => (
      `
        say negative "minus"
        say * "multiplied by"
        say div "shared among"
        say / "out of"
        say start-group "all of"
        say end-group "stop"
        `,
      [
        ("minus", :dash(:sum)),
        ("multiplied by, shared among", :sign(:product)),
        ("out of", :over),
        ("all of", :start_group),
        ("stop", :end_group),
      ],
    )
    :digits => ("skill s tests numbers\nneutral numbers digit-by-digit", [])
    :fraction_digits =>
      ("skill s tests fractions times\nneutral fractions times digit-by-digit", [])
    :hidden_fractions => (tested("fractions", "that"), [("that", :hidden_fraction)])
    :hidden_values => (tested("numbers", "it"), [("it", :hidden_number)])
    :two_hidden_signs => (tested("+ *", "sign"), [("sign", :sign(:sum))])
    :all_hidden => (
      tested(", = < <= : + - * div negative", "sign")
        + tested("numbers", "it")
        + tested("fractions", "that")
        + tested("% units", "things")
        + tested("sqrt |", "mark")
        + tested("/", "above")
        + tested("^", "raised")
        + tested("( [", "left")
        + tested(") ]", "right"),
      [
        ("sign", :dash(:list)),
        ("it", :hidden_number),
        ("that", :hidden_fraction),
        ("things", :unit),
        ("mark", :root),
        ("above", :over),
        ("raised", :power),
        ("left", :open),
        ("right", :close),
      ],
    )
  }
}

fn tested(topics: Str, phrase: Str) -> Text {
  "skill s tests {topics}\nneutral {topics} \"{phrase}\"\n"
}

pub fn District.book(self) -> Rulebook { rulebook(@details().0) }

pub fn District.pupil(self) -> Pupil { Pupil(@details().1) }

const leaves: List<Text> = [
  "7", "21", "100", "0.5", "x", "A", "pi", "?", "3/4", "5/32", "x/y", "2 1/2", "3:05", "$4",
  "$4.00", "$4.50", "$0.05", "5¢", "3 ft 4 in", "2.25",
]

// Each @ stands for an operand.
const forms: List<Text> = [
  "@, @", "@ = @", "@ <= @", "@ : @", "@ + @", "@ - @", "@ * @", "@ div @", "@/@", "@^@", "@^2",
  "-@", "@/-@", "@^-@", "sqrt(@)", "|@|", "[@]", "@%", "@ ft", "1 ft @ in", "@x", "@(@)",
  "@sqrt(@)",
]

// An expression, with its notation for a failure to show.
pub data Sample { source: Text, expr: Expr }

fn accepted(sources: [Text]) -> List<Sample> {
  sources.filter_map(source => Sample {
    source,
    expr: notation.parse(source, units.standard) catch _ { return none },
  })
}

// Each leaf and each form, with parentheses and without, as each operand of each form.
pub fn small_samples() -> List<Sample> {
  var sources = Set.of(leaves)
  for inner in leaves + forms.map(form => form.replace_first("@", "2").replace("@", "y")) {
    for operand in [inner, "({inner})"] {
      for form in forms {
        sources.add(form.replace_first("@", operand).replace("@", "3"))
        sources.add(form.replace_first("@", "1").replace("@", operand))
      }
    }
  }

  accepted(sources.keys())
}

fn random_source(edit rng: random.Rng, depth: Int) -> Text {
  if depth == 0 or rng.chance(0.15) { return leaves[rng.below(leaves.size)] }
  parts = forms[rng.below(forms.size)].split('@').list()
  var source: Text = parts[0]
  for part in parts[1..] {
    operand = random_source(edit rng, depth - 1)
    source.add(if rng.chance(0.6) { "({operand}){part}" } else { "{operand}{part}" })
  }

  source
}

// The notation refuses about half of those that are drawn.
pub fn deep_samples(seed: u64, count: Size) -> List<Sample> {
  var rng = random.new(seed), sources = List<Text>()
  for _ in 0..count { sources.push(random_source(edit rng, 4)) }
  accepted(sources)
}

fn is_understood(sounds: [Sound], expr: Expr) -> Bool {
  pupil.understand(sounds) is some(tree) and tree.is_grouping_of(expr)
}

// Each sample that has the fault in some district, with its words there.
fn having(samples: [Sample], fault: fn([Sound], Expr) -> Bool) -> List<Text> {
  var found = List<Text>()
  for district in District.all {
    book = district.book()
    voice = Voice.for_skill(book[4], "s")
    vocabulary.check(voice)
    listener = district.pupil()
    for sample in samples {
      words = Speaker(voice, [sample.expr]).say(sample.expr)
      if fault(listener.sounds(words), sample.expr) {
        found.push("{district}: {sample.source} is {words}")
      }
    }
  }

  found
}

fn misheard(samples: [Sample]) -> List<Text> {
  having(samples, (sounds, expr) => not is_understood(sounds, expr))
}

test "a pupil gets the grouping of each small expression from its words" {
  samples = small_samples()
  expect samples.size > 2000
  expect misheard(samples) == []
}

test "a pupil gets the grouping of deep expressions from their words" (seed: u64) {
  set_time_limit(120s)
  samples = deep_samples(seed, 100)
  expect not samples.is_empty()
  expect misheard(samples) == []
}

// The sounds without each of the grouping phrases in turn.
fn without_each_group(sounds: [Sound]) -> List<List<Sound>> {
  var found = List<List<Sound>>(), starts = List<Int>()
  for at, sound in sounds {
    if sound is :start_group { starts.push(at) }
    if sound is :end_group and starts.pop() is some(start) {
      found.push(sounds[..start] + sounds[start + 1..at] + sounds[at + 1..])
    }
  }

  found
}

// The samples that the pupil would have understood with one grouping phrase fewer.
fn needlessly_grouped(samples: [Sample]) -> List<Text> {
  having(samples, (sounds, expr) => {
    without_each_group(sounds).any(fewer => is_understood(fewer, expr))
  })
}

test "a pupil needs every grouping phrase that's added to a small expression" {
  samples = small_samples()
  expect having(samples, (sounds, _) => without_each_group(sounds).size > 0).size > 2000
  expect needlessly_grouped(samples) == []
}

test "a pupil needs every grouping phrase that's added to deep expressions" (seed: u64) {
  set_time_limit(120s)
  expect needlessly_grouped(deep_samples(seed, 100)) == []
}

// The pairs that the pupil takes for one expression, with their "and" in a mixed number.
fn heard_as_mixed(pairs: [(Sample, Sample)]) -> List<Text> {
  var found = List<Text>()
  for district in District.all {
    book = district.book()
    voice = Voice.for_skill(book[4], "s")
    listener = district.pupil()
    for (first, second) in pairs {
      text = Passage { pieces: [first.piece(), :prose(" and "), second.piece()] }
      said = reading.piece_words(Speaker(voice, [first.expr, second.expr]), text)
      sounds = listener.sounds(said.join(""))

      // The "and" of dollars and cents isn't a sound of its own.
      is_price =
        joint_count(sounds) == joint_count(listener.sounds(said[0]) + listener.sounds(said[2]))
      if pupil.understand(sounds) is not none and not is_price {
        found.push("{district}: {first.source} and {second.source} is {said.join("")}")
      }
    }
  }

  found
}

fn joint_count(sounds: [Sound]) -> Int { sounds.count(sound => sound is :joint) }

fn Sample.piece(self) -> passage.Piece { :math(Math { source: @source, expr: @expr }) }

test "a pupil never takes two expressions and their \"and\" for one with a mixed number" {
  set_time_limit(120s)
  [whole, fraction] = accepted(["7", "3/4"]) else panic("both are accepted")

  // This pupil can't tell a decimal or a time from a whole number. set_apart.tests has those.
  samples = small_samples()
    .filter(sample => not sample.source.has('.') and not sample.source.contains(":0"))
  pairs = samples.flat_map(sample => [(sample, fraction), (whole, sample)])
  expect heard_as_mixed(pairs) == []
}

// Whatever stands for the @, the skill's phrase has to leave a pupil with the very same text.
table Secret | topics: Str     | choices: Str {
  numbers    | "numbers"       | "1 2 12 100 0.5 4.50 007"
  decimals   | "decimals"      | "0.5 1.0 1.00 0.05 4.50 3.459"
  fractions  | "fractions"     | "1/2 5/4 2/2 7/64 0.5/3 (-1)/2 1/-2 x/2 ?/4"
  times      | "times"         | "1:00 3:05 12:45"
  sums       | "+ -"           | "+ -"
  signs      | "+ * div < = :" | "+ * div < = :"
}

const value_places: List<Text> = [
  "@", "@ ft", "$@", "@%", "-@", "x^(@)", "(@)^2", "(@)/3", "3/(@)", "(@)x", "5 - (@)", "sqrt(@)",
  "1 ft @ in", "@ + 1/4 + x^2", "@ < $2.50",
]

const sign_places: List<Text> = ["@", "1 @ 2", "1 @ 2/x", "(1 @ 2)/3", "x^2 @ -3", "2^-(1 @ x)"]

test "nothing in the text, not even a pause, tells what a neutral phrase stands for" {
  secret = each(Secret.all)
  book = rulebook(tested(secret.topics, "it"))
  voice = Voice.for_skill(book[4], "s")
  var compared = 0
  for place in if secret is :sums | :signs { sign_places } else { value_places } {
    // The colon of $3:05 is a ratio's, so there's no time to hide.
    if secret is :times and place == "$@" { continue }

    samples = accepted(secret.choices.words().map(choice => place.replace("@", choice)))
    texts = samples.map(sample => Speaker(voice, [sample.expr]).say(sample.expr))
    expect Set.of(texts).keys() == texts.first_items(1)
    compared += texts.size
  }

  expect compared >= 12
}
