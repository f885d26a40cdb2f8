import branches { Choice }
import /demo/styles { name_of, numbered, unnumbered }
import ./ids { Counter }
import ./paste { article, as_named, entries, letter, paste_named }
import ./sketch

const with_both = "10='Heading: light' 11='Ink: blue'"

test "a copy whose name is taken is renamed, and a second paste reuses it" {
  first = paste_named(article, "3", letter, _ => :keep_both)
  expect entries(first) == "1>101, 2>102 renamed, 3>100"
  expect sketch.show(first.tree)
    == "{letter} 100=text bring:102 101='Ink: black' 102='Heading (2): bold' bring:101"

  choice: Choice = each(:keep_both, :ask)
  second = paste_named(article, "3", sketch.show(first.tree), _ => choice, first_id: 200)
  expect entries(second) == "1>101 reused, 2>102 reused, 3>200"
}

// Returns the text of a refusal, which has to come before the supply is called.
fn refusal(
  source: Str,
  selection: Str,
  choice: pure fn(Text) -> Choice,
  rename: pure fn(Text, Int) -> Text,
) -> Text {
  var supply = Counter { first: 100 }
  _ = branches.duplicate_named(
    sketch.read(source),
    sketch.words(selection),
    sketch.read(with_both),
    :last_in(none),
    none,
    as_named,
    () => "{supply.next()}",
    unnumbered,
    name_of,
    choice,
    rename,
  ) catch error {
    expect supply.drawn == 0
    return "{error}"
  }

  "not refused"
}

test "the names to ask about are refused together, and without the others" {
  expect paste_named(article, "3", with_both, _ => :ask) fails :names_taken(["1", "2"])
  expect refusal(article, "3", _ => :ask, numbered) == "the names of these are taken: 1, 2"
  expect refusal(article, "2", _ => :ask, numbered) == "the names of these are taken: 2, 1"
  expect refusal(
    article,
    "3",
    name => if name == "Ink" { :keep_both } else { :ask },
    (value, _) => value,
  ) == "the names of these are taken: 2"
}

test "a renaming that repeats a name, or gives none, is refused" {
  expect refusal(article, "3", _ => :keep_both, (value, _) => value)
    == "1 can't be given a free name"
  expect refusal(article, "3", _ => :keep_both, (_, _) => "plain") == "1 can't be given a free name"
  expect refusal(article, "3", _ => :keep_both, (_, _) => "Copy:") == "2 can't be given a free name"
}

test "a renaming may give the original name once" {
  expect refusal(
    article,
    "3",
    _ => :keep_both,
    (value, number) => {
      if number == 2 { value } else { numbered(value, number) }
    },
  ) == "not refused"
}

test "a split definition is refused before any name" {
  expect refusal("1='Ink: black'( 2=tint bring:1 )", "2", _ => :ask, numbered)
    == "2 is selected, but is part of the definition 1"
}

test "nothing is asked about definitions that are reused" {
  expect entries(paste_named(article, "3", article, _ => :ask)) == "1>1 reused, 2>2 reused, 3>100"
}

fn their_ink(name: Text) -> Choice {
  if name == "Ink" { :use_theirs } else { :keep_both }
}

test "a renamed definition can use an adopted one, and is then reused" {
  first = paste_named(article, "3", with_both, their_ink)
  expect entries(first) == "1>11 adopted, 2>101 renamed, 3>100"
  expect sketch.show(first.tree)
    == "{with_both} 100=text bring:101 101='Heading (2): bold' bring:11"

  second = paste_named(article, "3", sketch.show(first.tree), their_ink, first_id: 200)
  expect entries(second) == "1>11 adopted, 2>101 reused, 3>200"
}

const headings = "1='Heading: bold' 2='Heading (2): small' 3='Heading: wide'"

test "a new name passes over those of the other copies, even later ones" {
  copied = paste_named(headings, "1 2 3", letter, _ => :use_theirs)
  expect entries(copied) == "1>100 renamed, 2>101, 3>102 renamed"
  expect sketch.show(copied.tree)
    == "{letter} 100='Heading (3): bold' 101='Heading (2): small' 102='Heading (4): wide'"
}

test "copies that go under a named node keep their names" {
  copied = paste_named(headings, "1 2 3", letter, _ => :ask, :last_in("10"))
  expect entries(copied) == "1>100, 2>101, 3>102"
  expect sketch.show(copied.tree)
    == "{letter}( 100='Heading: bold' 101='Heading (2): small' 102='Heading: wide' )"
}

test "a definition that goes under a named node keeps its name, and isn't asked about" {
  (source, destination) = ("1='Heading: bold' 2=text bring:1", "{letter} 11='Theme: dark'")
  copied = paste_named(source, "2", destination, _ => :ask, definitions_in: "11")
  expect entries(copied) == "1>101, 2>100" and copied.loose.is_empty()
  expect sketch.show(copied.tree) == "{destination}( 101='Heading: bold' ) 100=text bring:101"
  expect paste_named(source, "2", destination, _ => :ask) fails :names_taken(["1"])
}

test "a part that's copied out of a named node can clash" {
  source = "1='Theme: dark'( 2='Heading: bold' )"
  expect entries(paste_named(source, "2", letter, _ => :keep_both)) == "2>100 renamed"
}

test "a definition inside a larger one that's brought is renamed, and not adopted" {
  source = "1=library( 2='Heading: bold' ) 3=text bring:2 bring:1"
  copied = paste_named(source, "3", letter, _ => :use_theirs)
  expect entries(copied) == "1>101, 2>102 renamed, 3>100"
  expect sketch.show(copied.tree)
    == "{letter} 100=text bring:102 bring:101 101=library( 102='Heading (2): bold' )"
}

test "a paste can ask about the names that are taken, and try again with the answers" {
  source = sketch.read(article)
  copied = paste_named(article, "3", letter, _ => :ask) catch :names_taken(ids) {
    asked = ids.filter_map(id => name_of(source.by_id[id].value))
    expect asked == ["Heading"]
    paste_named(article, "3", letter, name => if asked.has(name) { :keep_both } else { :ask })
  }

  expect entries(copied) == "1>101, 2>102 renamed, 3>100"
}
