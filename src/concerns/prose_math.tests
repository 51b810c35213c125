// Builds prose from parts that are known to be math or not, and reads the sheet for it.
import ../helpers
import ../question_parts

const advice = "Proctors may read this in different ways. Write it in words."

const doubtful: List<Text> = [
  "IV",
  "XIV",
  "ABC",
  "P'",
  "P’",
  "P‘",
  "P''",
  "A'B'",
  "A’B’C’",
  "ÉF",
  "NOTE",
  "ALL'",
  "x-y",
  "A-B",
  "a-b-c",
  "é-b",
  `{5}!`,
  `{n + 1} !`,
  "...",
  "....",
  ". . .",
]

const ordinary: List<Text> = [
  "NOT",
  "ALL",
  "BEST",
  "MOST",
  "LEAST",
  "EXCEPT",
  "TWO",
  "THREE",
  "I",
  "É",
  "A's",
  "O'Neil",
  "I'm",
  "ABc",
  "éAB",
  "boys'",
  "x-axis",
  "vitamin-C",
  "one-to-one",
  "café-x",
  "TWO-digit",
  "Wow!",
  `{5} cats!`,
  `{3}-D`,
  "a.m.",
  "..",
  "A. B. C.",
  "''",
]

fn listed(place: Str, text: Str) -> List<Text> {
  helpers.listed(advice, place.replace("@", text), helpers.rulebook()).sorted()
}

test "what may be math is listed once and as typed, wherever in the question it stands" {
  place = each(question_parts.all)
  for typed in doubtful { expect listed(place, "See {typed} now") == [typed] }
  for typed in ordinary { expect listed(place, "See {typed} now") == [] }
}

test "it's listed whatever is beside it" {
  setting = each("@ now", "See @", "See @, now", "See (the @)", "See “@”", "a—@—b", `{1} or @; {2}`)
  for typed in doubtful {
    expect listed("text: @", setting.replace("@", typed)) == [typed]
  }

  for typed in ordinary { expect listed("text: @", setting.replace("@", typed)) == [] }
}

test "a text lists just its parts that may be math" (picks: List<u8>) {
  all = doubtful + ordinary
  parts = picks.map(pick => all[pick % all.size])
  expect listed("text: See @", parts.join(" or "))
    == Set.of(parts.filter(part => doubtful.has(part))).keys().sorted()
}

test "it may be a part of something longer" {
  expect listed("text: @", "An ABC-shaped tile on the x-y-plane.") == ["ABC", "x-y"]
  expect listed("text: @", "Is 'x-y' or AB-CD next...?") == ["...", "AB", "CD", "x-y"]
}
