// Checks what the review sheet says about the things that a skill tests, for every such thing.
import ./concerns
import ./helpers { questions_of, rulebook }
import ./question_parts
import ./rules { NumberKind }
import ./symbols { Symbol }

// Each expression, with all that a pupil could be tested on reading in it.
const samples: List<(Text, Text)> = [
  ("x", ""),
  ("xy", ""),
  ("7", "numbers"),
  ("4,052", "numbers"),
  ("3.25", "numbers decimals"),
  ("3:05", "numbers times"),
  ("12:00", "numbers times"),
  ("2/3", "numbers fractions /"),
  ("1 2/3", "numbers fractions /"),
  ("x/y", "fractions /"),
  ("(x + 0.5)/y", "numbers decimals fractions / +"),
  ("-x", "negative"),
  ("x - y", "-"),
  ("x - (-y)", "- negative ( )"),
  ("[x * y] div z", "[ ] * div"),
  ("xsqrt(y)", "* sqrt"),
  ("cbrt(|pi|)", "cbrt | pi"),
  ("x^2", "numbers ^"),
  ("x^y", "^"),
  ("(x, ?)", "( ) , ?"),
  ("x : y = z", ": ="),
  ("x < y <= z", "< <="),
  ("x > y >= z", "> >="),
  ("x != y ~ z", "!= ~"),
  ("<", "<"),
  ("%", "%"),
  ("x%", "%"),
  ("km/h", "units"),
  ("x cm^2", "units"),
  ("1 ft 2 in", "numbers units"),
  ("$1.50", "numbers decimals units"),
]

// Each topic with a phrase of its own, and with neutral wording that can be its ordinary words.
fn wordings() -> List<(Text, Text)> {
  var all: List<(Text, Text)> = [("units", `"it"`), ("units", `"square centimeters"`)]
  for kind in NumberKind.all {
    all.extend([("{kind}", `"it"`), ("{kind}", "digit-by-digit")])
  }

  for symbol in Symbol.all {
    if symbol is :start_group | :end_group { continue }
    all.extend([("{symbol.key}", `"it"`), ("{symbol.key}", "\"{symbol.words}\"")])
  }

  all
}

test "the sheet lists each expression that holds what's tested, or else says that none does" {
  set_time_limit(120s)
  (topic, neutral) = each(wordings())
  book = rulebook("fractions over\nskill s tests {topic}\nneutral {topic} {neutral}")
  var bodies = List<Text>(), cases = List<(Text, Bool)>()
  for (source, topics) in samples {
    for place in question_parts.all + ["text: Read @ now."] {
      cases.push((source, topics.words().has(topic)))
      bodies.push(place.replace("@", "\{{source}}"))
    }
  }

  expect cases.any(((_, is_held)) => is_held)
  all = questions_of(bodies, book)
  for at, (source, is_held) in cases {
    said = concerns.of(all[at])
      .filter(concern => concern.kind is :neutral | :neutral_unused)
      .map(concern => (concern.kind, concern.details.map(detail => "{detail.cut('}').0}}")))
    if is_held {
      expect said == [(:neutral, ["\{{source}}"])]
    } else {
      expect said == [(:neutral_unused, [])]
    }
  }
}
