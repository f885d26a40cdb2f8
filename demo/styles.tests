// styles.stet is README.md's example of names, which editors will copy. tests/paste.tests uses its
// functions too.
import system { FakeLog, FakeStdout }

test "the example prints what its comments say" {
  var stdout = FakeStdout.new()
  code = with Console = edit stdout, Log = FakeLog.new() { main() }
  expect code == 0
  expect stdout.out.utf8_lossy() == "Heading (2): bold\ntrue\n"
}

// Pastes text in our style three times into a letter that has theirs, keeping both when asked.
// Says what each paste did, as in "asks, adds Ink (2): red".
fn three_pastes(ours: Str, theirs: Str) -> List<Text> {
  article = Document.of([
    Node { id: 1, value: ours },
    Node { id: 2, value: "text", references: [Reference { kind: :bring, target: 1 }] },
  ])
  var letter = Document.of([Node { id: 10, value: theirs }]), story = List<Text>()
  for _ in 0..3 {
    var line = ""
    copied = paste(article, letter, Map()) catch :names_taken(_) {
      line.add("asks, ")
      name = name_of(ours) else panic("a style has a name")
      paste(article, letter, Map.of_pairs([(name, Choice.keep_both)]))
    }

    line.add(if copied.reused.has(1) { "reuses" } else { "adds" })
    story.push("{line} {copied.tree.by_id[copied.new_ids[1]].value}")
    letter = copied.tree
  }

  story
}

test "a style whose name ends in a number is renamed once, and then reused" {
  expect three_pastes("Heading 1: bold", "Heading 1: light") == [
    "asks, adds Heading 1 (2): bold",
    "reuses Heading 1 (2): bold",
    "reuses Heading 1 (2): bold",
  ]
}

test "one level of heading doesn't stand in for another" {
  expect three_pastes("Heading 1: bold", "Heading 2: bold")
    == ["adds Heading 1: bold", "reuses Heading 1: bold", "reuses Heading 1: bold"]
}

test "a new number takes the place of one in brackets" {
  expect three_pastes("Heading (2): bold", "Heading (2): light")
    == ["asks, adds Heading (3): bold", "reuses Heading (3): bold", "reuses Heading (3): bold"]
}

// None of these ends as a renamed one does, though most come close.
const names: List<Text> = [
  "Heading",
  "Heading 1",
  "Heading 2",
  "Heading 1 2",
  "Heading(2)",
  "Heading (2",
  "Heading 2)",
  "Heading ()",
  "Heading (b)",
  "Heading (-2)",
  "Heading (2) wide",
  "(2)",
  "2",
  "Überschrift",
  "",
]

test "a style never stands in for one that a user named differently" {
  (ours, theirs) = (each(names), each(names))
  if ours == theirs { return }
  for ending in ["", " (2)"] {
    expect three_pastes("{ours}: bold", "{theirs}{ending}: bold")[0] == "adds {ours}: bold"
  }
}

test "whatever its name, a style that clashes is asked about and added just once" {
  name = each(names)
  (ending, next) = each(("", " (2)"), (" (2)", " (3)"), (" (10)", " (2)"))
  renamed = "{name}{next}: bold"
  expect three_pastes("{name}{ending}: bold", "{name}{ending}: light")
    == ["asks, adds {renamed}", "reuses {renamed}", "reuses {renamed}"]
}
