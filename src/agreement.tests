// Listens to whether units are singular or plural, under every way that a skill can test numbers.
import ./helpers { heard_alone, rulebook }
import ./number_skills
import ./voice { Voice }

const singular_amounts: List<Text> = ["1", "-1", "1/2", "3/4", "1/32"]

const plural_amounts: List<Text> = [
  "0", "2", "01", "1.0", "0.5", "2/2", "5/4", "0/4", "1 1/2", "0.5/2", "1/x", "x", "(1 + 1)",
]

// What may come before an amount. None of it has a say in that amount's unit.
const neighbors: List<Text> = ["", "1 yd ", "1.5 yd ", "1/2 yd ", "1/2 + ", "2.5 * ", "3:05 = "]

test "a unit agrees with a number that's spoken, and tells nothing about one that's hidden" {
  set_time_limit(120s)

  // A phrase for a symbol hides no number.
  symbols = each("", "skill s tests / negative\nneutral / \"above\"\nneutral negative \"dash\"")
  book = rulebook(number_skills.each_skill() + symbols)
  by_skill = Voice.for_skill(book[4], "s")
  for voice in [by_skill, by_skill.all_digits()] {
    for amount in singular_amounts + plural_amounts {
      is_hidden = heard_alone(voice, amount).has("hidden")
      unit = if singular_amounts.has(amount) and not is_hidden { "foot" } else { "feet" }
      for neighbor in neighbors {
        // The notation only lets a digit begin the second part of a measure.
        if neighbor.ends_with("yd ") and not amount[0].is_digit() { continue }
        expect heard_alone(voice, "{neighbor}{amount} ft").last() == unit
      }
    }
  }
}

test "dollars and cents are singular just after a spoken one" {
  book = rulebook(number_skills.each_skill())
  by_skill = Voice.for_skill(book[4], "s")
  for voice in [by_skill, by_skill.all_digits()] {
    for price in ["$1", "$2", "$1.00", "$1.01", "$2.01", "$1.50", "$0.01", "$1.015", "1¢"] {
      words = heard_alone(voice, price)
      for at, word in words {
        if word is not "dollar" | "dollars" | "cent" | "cents" { continue }
        is_one = words[..at] == ["one"] or words[..at].last_items(2) == ["and", "one"]
        expect word.ends_with("s") != is_one
      }
    }
  }
}
