// The sheet that's read from the text, or its mistakes, in one line.
fn outline(text: Str, title: Str = "") -> Text {
  found = parse(text, title) catch wrong {
    return wrong.all.map(mistake => "{mistake.line}: {mistake.message}").join("; ")
  }

  var parts = found.notes
  for entry in found.entries {
    parts.push("{entry.number} ({entry.skill})")
    if not entry.script.is_empty() { parts.push(entry.script.join(" ")) }
    parts += entry.boxes.map(box => "<{box.signature else ""}> {box.text}") + entry.notes
  }

  parts.join(" | ")
}

test "a sheet is read with its signatures and notes, whatever ends its lines" {
  text = `
    # First
    REVIEW SHEET: grade 5, edition 00000000
    # Second
    Spring test
    2 of 3 questions to check. This sheet isn't for proctors or pupils.

    Question 2a: signs, which tests reading < >
      > Question two A.
    # Third
      > Is two the sign shown
        three true?
      [JM] Neutral wording
          is used.
    #Fourth
          - {2 < 3}
      [ ] Is [B] too easy?

    Question 1: data
      [x] A table is read.
    `
  expect outline(text.replace("\n", each("\n", "\r\n", "\r", "  \n")))
    == "# First | # Second | 2a (signs, which tests reading < >) "
      + "| Question two A. Is two the sign shown three true? "
      + "| <JM> Neutral wording is used. - \{2 < 3} | <> Is [B] too easy? | # Third | #Fourth "
      + "| 1 (data) | <x> A table is read."
}

fn box(typed: Str) -> Text {
  outline("Question 1: s\n  {typed} Look.").trim_prefix("1 (s) | ")
}

test box {
  "[]"          => "<> Look."
  "[   ]"       => "<> Look."
  "[\u{a0}]"    => "<> Look."
  "[x]"         => "<x> Look."
  "[ JM ]"      => "<JM> Look."
  "[abcdEFGH]"  => "<abcdEFGH> Look."
  "[ÉÉÉÉÉÉÉÉ]"  => "<ÉÉÉÉÉÉÉÉ> Look."
  "[E\u{301}M]" => "<ÉM> Look."
}

test "anything else in a box is a mistake" {
  typed =
    each("[?]", "[abcdefghi]", "[J M]", "[J.M.]", "[JM,KL]", "[1]", "[✓]", "[[x]]", "[JM", "[")
  expect box(typed) == "2: a box is empty, or has one to eight letters, as in [JM]"
}

const stray_line = "expected a question's heading, an indented line or a note that starts with #"

test "an unindented line is a mistake below the first question, and not above it" {
  line = each("Looks fine.", "[JM] Look.", "> Look.", "Question two: s", "Question 2", "- detail")
  expect outline("Question 1: s\n\n{line}") == "3: {stray_line}"
  expect outline("{line}\nQuestion 1: s") == "1 (s)"
}

test "each mistake is reported, and a question is listed twice however its number is spelled" {
  expect outline("Question 5a: s\n  [?] a\n      [?]\nb\nQuestion 05A: s\nQuestion 5: s")
    == "2: a box is empty, or has one to eight letters, as in [JM]; 4: {stray_line}; "
      + "5: question 05A is listed twice"
}

test "what hangs under a box is its text or a note, and is otherwise what it begins like" {
  (line, hanging, read) = each(
    ("[AB] b", "[AB] b", "<AB> b"),
    ("# b", "| # b", "# b"),
    ("Question 2: b", "Question 2: b", "2 (b)"),
  )
  for (box_margin, margin) in [("  ", "      "), ("  ", "        "), ("\t", "\t\t"), (" ", "\t ")] {
    expect outline("Question 1: s\n{box_margin}[ ] a\n{margin}{line}") == "1 (s) | <> a {hanging}"
  }

  for (box_margin, margin) in [("  ", " "), ("  ", "    "), ("  ", "\t"), ("      ", "      ")] {
    expect outline("Question 1: s\n{box_margin}[ ] a\n{margin}{line}") == "1 (s) | <> a | {read}"
  }
}

test "an earlier version's bare title is neither a note nor a question" {
  title = each("#1 test", "Question 1: s", "[?] test")
  expect outline("REVIEW SHEET\n{title}\n1 of 1 question to check.\nQuestion 1: s", title)
    == "1 (s)"
}

// What a question may have typed in it.
table Typed       | text: Str {
  word            | "word"
  long_word       | "pneumonoultramicroscopicsilicovolcanoconiosis"
  whole_line      | "ééééééééééééééééééééééééééééééééééééééééééééééééééééééééééééééééééééééééééééééééé"
  signed_box      | "[AB]"
  wrong_box       | "[?"
  note            | "#"
  heading         | "Question 1: data"
  quote           | ">"
  dash            | "-"
  space           | " "
  carriage_return | "\r"
  line_separator  | "\u{2028}"
  no_break_space  | "\u{a0}"
  control         | "\u{1b}"
}

type Signer = nobody | x | abcdefgh
data Sample { text: List<Typed>, details: List<List<Typed>>, signer: Signer }

fn typed_text(parts: [Typed]) -> Text { parts.map(part => part.text).join(" ") }

fn sheet_of(samples: [List<Sample>]) -> Sheet {
  entries = List.filled_by(samples.size, at => Entry {
    number: "{at + 1}",
    skill: "signs, which tests reading < >",
    script: ["Question one.", "Is two the sign shown three, or is it not? ".repeat(at)],
    boxes: samples[at].map(sample => Checkbox {
      text: typed_text(sample.text),
      details: sample.details.map(detail => typed_text(detail)),
      signature: if sample.signer is :nobody { none } else { sample.signer.name },
    }),
    notes: List.filled_by(at % 3, n => "# [AB]  note {n}"),
  })

  Sheet { notes: ["# Top"], entries }
}

fn expect_to_read_back(written: Sheet, text: Str) {
  found = parse(text, "Another title")
  expect found.notes == written.notes and found.entries.size == written.entries.size
  for at, entry in written.entries {
    read = found.entries[at]
    expect read.reads_like(entry) and read.notes == entry.notes
    expect read.boxes.map(box => box.signature) == entry.boxes.map(box => box.signature)
  }
}

test "a sheet reads back as it was, whatever its questions have and however it's indented" (
  samples: List<List<Sample>>,
  title: Typed,
) {
  written = sheet_of(samples)
  text = written.printed(title.text.trim(), 5, "0", 9)
  expect_to_read_back(written, text)
  for margin in [" ", "\t", "        "] {
    lines =
      text.lines().map(line => if line.starts_with(" ") { margin + line.trim() } else { line })
    expect_to_read_back(written, lines.join("\n"))
  }
}

test "a note under any line of an entry is kept and changes nothing, however it's indented" (
  samples: List<Sample>,
) {
  written = sheet_of([samples.first_items(4)])
  noted = Sheet { ..written, entries: [Entry { ..written.entries[0], notes: ["# [AB] Fine."] }] }
  lines = written.printed("", 5, "0", 1).lines()
  heading_at = lines.find_where(line => line.starts_with("Question 1:")) else panic("no heading")
  for at in heading_at + 1..=lines.size {
    for margin in ["", "  ", "      ", "        ", "\t\t", "\u{a0}".repeat(40)] {
      text = "{lines[..at].join("\n")}\n{margin}# [AB] Fine.\n{lines[at..].join("\n")}"
      expect_to_read_back(noted, text)
    }
  }
}

test "no line begins with what's typed like a box, a note or a heading, wherever it's wrapped" {
  typed = each(Typed.all)
  for size in 55..=80 {
    text = "{"a".repeat(size)} {typed.text} {typed.text} b"
    written = Sheet {
      entries: [Entry { number: "1", skill: "s", boxes: [Checkbox { text, details: [text] }] }],
    }

    page = written.printed("", 5, "0", 1)
    expect_to_read_back(written, page)
    for line in page.lines()[5..].map(line => line.trim()) {
      expect not ["[", "#", "Question"].any(start => line.starts_with(start))
    }
  }
}
