// The sheet that's read from the text, or its mistakes, in one line.
fn outline(text: Str, title: Str = "") -> Text {
  found = parse(text, title) catch wrong {
    return wrong.all.map(mistake => "{mistake.line}: {mistake.message}").join("; ")
  }

  var parts = found.notes
  for entry in found.entries {
    parts.push("{entry.number} ({entry.skill})")
    if not entry.script.is_empty() { parts.push(entry.script.join(" ")) }
    parts += entry.boxes.map(box => "<{box.signature else ""}> {box.text}") + entry.notes
  }

  parts.join(" | ")
}

test "a sheet is read with its signatures and notes, whatever ends its lines" {
  text = `
    # First
    REVIEW SHEET: grade 5, edition 00000000
    # Second
    Spring test
    2 of 3 questions to check. This sheet isn't for proctors or pupils.

    Question 2a: signs, which tests reading < >
      > Question two A.
    # Third
      > Is two the sign shown
        three true?
      [JM] Neutral wording
          is used.
    #Fourth
          - {2 < 3}
      [ ] Is [B] too easy?

    Question 1: data
      [x] A table is read.
    `
  expect outline(text.replace("\n", each("\n", "\r\n", "\r", "  \n")))
    == "# First | # Second | 2a (signs, which tests reading < >) "
      + "| Question two A. Is two the sign shown three true? "
      + "| <JM> Neutral wording is used. - \{2 < 3} | <> Is [B] too easy? | # Third | #Fourth "
      + "| 1 (data) | <x> A table is read."
}

fn box(typed: Str) -> Text {
  outline("Question 1: s\n  {typed} Look.").trim_prefix("1 (s) | ")
}

test box {
  "[]"          => "<> Look."
  "[   ]"       => "<> Look."
  "[\u{a0}]"    => "<> Look."
  "[x]"         => "<x> Look."
  "[ JM ]"      => "<JM> Look."
  "[abcdEFGH]"  => "<abcdEFGH> Look."
  "[ÉÉÉÉÉÉÉÉ]"  => "<ÉÉÉÉÉÉÉÉ> Look."
  "[E\u{301}M]" => "<ÉM> Look."
}

test "anything else in a box is a mistake" {
  typed =
    each("[?]", "[abcdefghi]", "[J M]", "[J.M.]", "[JM,KL]", "[1]", "[✓]", "[[x]]", "[JM", "[")
  expect box(typed) == "2: a box is empty, or has one to eight letters, as in [JM]"
}

const stray_line = "expected a question's heading, an indented line or a note that starts with #"

test "an unindented line is a mistake below the first question, and not above it" {
  line = each("Looks fine.", "[JM] Look.", "> Look.", "Question two: s", "Question 2", "- detail")
  expect outline("Question 1: s\n\n{line}") == "3: {stray_line}"
  expect outline("{line}\nQuestion 1: s") == "1 (s)"
}

test "each mistake is reported, and a question is listed twice however its number is spelled" {
  expect outline("Question 5a: s\n  [?] a\n      [?]\nb\nQuestion 05A: s\nQuestion 5: s")
    == "2: a box is empty, or has one to eight letters, as in [JM]; 4: {stray_line}; "
      + "5: question 05A is listed twice"
}

test "what hangs under a box is its text, and is otherwise what it begins like" {
  (line, read) = each(("[AB] b", "<AB> b"), ("# b", "# b"), ("Question 2: b", "2 (b)"))
  for (box_margin, margin) in [("  ", "      "), ("  ", "        "), ("\t", "\t\t"), (" ", "\t ")] {
    expect outline("Question 1: s\n{box_margin}[ ] a\n{margin}{line}") == "1 (s) | <> a {line}"
  }

  for (box_margin, margin) in [("  ", " "), ("  ", "    "), ("  ", "\t"), ("      ", "      ")] {
    expect outline("Question 1: s\n{box_margin}[ ] a\n{margin}{line}") == "1 (s) | <> a | {read}"
  }
}

test "the title is neither a note nor a question" {
  title = each("#1 test", "Question 1: s", "[?] test")
  expect outline("REVIEW SHEET\n{title}\n1 of 1 question to check.\nQuestion 1: s", title)
    == "1 (s)"
}
