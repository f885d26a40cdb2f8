// Copies that keep their identifiers.
import branches { Choice, Place }
import ./paste { Pasted, article, as_named, entries, letter, paste, paste_named, report }
import ./sketch

const flyer = "1=gold 2=title 3=star bring:1( 4=arrow clear:2 keep:3 )"

// Copies the flyer's star. A call that succeeds has to draw all of `offers`, and no more.
fn paste_star(destination: Str, offers: Str, place: Place<Text> = :last_in(none)) -> Pasted {
  supply = sketch.words(offers)
  var drawn = 0
  copied = branches.duplicate(
    sketch.read(flyer),
    ["3"],
    sketch.read(destination),
    place,
    none,
    as_named,
    () => {
      drawn += 1
      supply.get(drawn - 1)
    },
    keep_ids: true,
  )

  expect drawn == supply.size
  copied
}

test "copies keep their identifiers, and the supply isn't called" {
  copied = paste_star("10=page", "")
  expect entries(copied) == "1>1, 3>3, 4>4"
  expect sketch.show(copied.tree) == "10=page 3=star bring:1( 4=arrow clear: keep:3 ) 1=gold"
  expect report(copied) == "4[0] 2 cleared"
}

test "they don't unless the caller asks" {
  expect entries(paste(flyer, "3", "10=page", first_id: 100)) == "1>102, 3>100, 4>101"
}

test "a child keeps its identifier when its parent can't" {
  copied = paste_star("3=photo", "100")
  expect entries(copied) == "1>1, 3>100, 4>4"
  expect sketch.show(copied.tree) == "3=photo 100=star bring:1( 4=arrow clear: keep:100 ) 1=gold"
}

test "the supply's offer of an identifier that a later copy keeps is passed over" {
  expect entries(paste_star("3=photo", "4 1 3 7")) == "1>1, 3>7, 4>4"
  expect paste_star("3=photo", "4 1") fails :out_of_ids
  expect paste_star("3=photo", "4 4 7") fails :repeated_id("4")
}

test "an equal definition is still reused" {
  copied = paste_star("11=gold", "")
  expect entries(copied) == "1>11 reused, 3>3, 4>4"
  expect sketch.show(copied.tree) == "11=gold 3=star bring:11( 4=arrow clear: keep:3 )"
}

test "nothing keeps a reused node's identifier, so the supply may give it" {
  expect entries(paste_star("3=photo 11=gold", "1")) == "1>11 reused, 3>1, 4>4"
}

test "a second paste takes new identifiers, and so does one into the source" {
  first = paste_star("10=page", "")
  expect entries(paste_star(sketch.show(first.tree), "100 101")) == "1>1 reused, 3>100, 4>101"
  expect entries(paste_star(flyer, "100 101", :after_originals)) == "1>1 reused, 3>100, 4>101"
}

test "a copy doesn't keep an identifier that a dangling reference at the destination names" {
  copied = paste_star("10=page keep:3", "100")
  expect entries(copied) == "1>1, 3>100, 4>4"
  expect sketch.show(copied.tree)
    == "10=page keep:3 100=star bring:1( 4=arrow clear: keep:100 ) 1=gold"
  expect report(copied) == "4[0] 2 cleared, 10[0] 3 already_missing"
}

test "a comparison can be given too" {
  copied = branches.duplicate_by(
    sketch.read(flyer),
    ["3"],
    sketch.read("11=GOLD"),
    :last_in(none),
    none,
    as_named,
    () => none,
    value => value.lower_ascii(),
    keep_ids: true,
  )

  expect entries(copied) == "1>11 reused, 3>3, 4>4"
}

fn paste_text(choice: Choice) -> Pasted {
  paste_named(article, "3", letter, _ => choice, keep_ids: true)
}

test "names are settled as usual, and a renamed copy keeps its identifier" {
  both = paste_text(:keep_both)
  expect entries(both) == "1>1, 2>2 renamed, 3>3"
  expect both.tree.by_id["2"].value == "Heading (2): bold"
  expect entries(paste_text(:use_theirs)) == "2>10 adopted, 3>3"
  expect paste_text(:ask) fails :names_taken(["2"])
}

fn paste_headings(choice: Choice) -> Pasted {
  source = "1='Heading: a' 2='Heading: b' 3='Heading: c'"
  paste_named(source, "1 2 3", "2='Heading: light'", _ => choice, keep_ids: true)
}

test "clashes are settled and listed in the usual order, whichever copies keep their identifiers" {
  expect sketch.show(paste_headings(:keep_both).tree)
    == "2='Heading: light' 1='Heading (2): a' 100='Heading (3): b' 3='Heading (4): c'"
  expect paste_headings(:ask) fails :names_taken(["1", "2", "3"])
}
