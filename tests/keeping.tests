// Copies that keep their identifiers.
import branches { Choice, LooseReference, Place }
import ./styles { Document, Pasted, article, entries, node, targets, with_heading }

fn flyer() -> Document {
  Document.of([
    node(1, "gold"),
    node(2, "title"),
    node(3, "star", [(:bring, 1)]),
    node(4, "arrow", [(:clear, 2), (:keep, 3)], 3),
  ])
}

fn with_page() -> Document { Document.of([node(10, "page")]) }

fn with_photo() -> Document { Document.of([node(3, "photo")]) }

// Copies the flyer's star. A call that succeeds has to draw all of `supply`, and no more.
fn paste_star(destination: Document, supply: [Int], place: Place<Int> = :last_in(none)) -> Pasted {
  var drawn = 0
  copied = branches.duplicate(
    flyer(),
    [3],
    destination,
    place,
    none,
    kind => kind,
    () => {
      drawn += 1
      supply.get(drawn - 1)
    },
    keep_ids: true,
  )

  expect drawn == supply.size
  copied
}

test "copies keep their identifiers, and the supply isn't called" {
  copied = paste_star(with_page(), [])
  expect entries(copied) == "1>1, 3>3, 4>4"
  expect copied.tree.children(none) == [10, 3, 1]
  expect targets(copied, 3) == [1] and targets(copied, 4) == [none, 3]
  expect copied.loose == [LooseReference { node: 4, index: 0, target: 2, reason: :cleared }]
}

test "they don't unless the caller asks" {
  var supply: List<Int> = [102, 101, 100]
  copied = branches.duplicate(
    flyer(),
    [3],
    with_page(),
    :last_in(none),
    none,
    kind => kind,
    () => supply.pop(),
  )
  expect entries(copied) == "1>102, 3>100, 4>101"
}

test "a child keeps its identifier when its parent can't" {
  copied = paste_star(with_photo(), [100])
  expect entries(copied) == "1>1, 3>100, 4>4"
  expect copied.tree.by_id[4] == node(4, "arrow", [(:clear, none), (:keep, 100)], 100)
  expect copied.tree.by_id[3] == node(3, "photo") and copied.tree.children(3).is_empty()
}

test "the supply's offer of an identifier that a later copy keeps is passed over" {
  expect entries(paste_star(with_photo(), [4, 1, 3, 7])) == "1>1, 3>7, 4>4"
  expect paste_star(with_photo(), [4, 1]) fails :out_of_ids
  expect paste_star(with_photo(), [4, 4, 7]) fails :repeated_id(4)
}

test "an equal definition is still reused" {
  copied = paste_star(Document.of([node(11, "gold")]), [])
  expect entries(copied) == "1>11 reused, 3>3, 4>4"
  expect targets(copied, 3) == [11] and not copied.tree.has(1)
}

test "nothing keeps a reused node's identifier, so the supply may give it" {
  destination = Document.of([node(3, "photo"), node(11, "gold")])
  expect entries(paste_star(destination, [1])) == "1>11 reused, 3>1, 4>4"
}

test "a second paste takes new identifiers, and so does one into the source" {
  first = paste_star(with_page(), [])
  expect entries(paste_star(first.tree, [100, 101])) == "1>1 reused, 3>100, 4>101"
  expect entries(paste_star(flyer(), [100, 101], :after_originals)) == "1>1 reused, 3>100, 4>101"
}

// NOTES.md has an open question about this.
test "a copy doesn't keep an identifier that a dangling reference at the destination names" {
  copied = paste_star(Document.of([node(10, "page", [(:keep, 3)])]), [100])
  expect entries(copied) == "1>1, 3>100, 4>4"
  expect targets(copied, 10) == [3] and not copied.tree.has(3)
  expect copied.loose.has(LooseReference {
    node: 10,
    index: 0,
    target: 3,
    reason: :already_missing,
  })
}

test "a comparison can be given too" {
  copied = branches.duplicate_by(
    flyer(),
    [3],
    Document.of([node(11, "GOLD")]),
    :last_in(none),
    none,
    kind => kind,
    () => none,
    value => value.lower_ascii(),
    keep_ids: true,
  )

  expect entries(copied) == "1>11 reused, 3>3, 4>4"
}

fn paste_text(choice: Choice) -> Pasted {
  styles.paste(article(), [3], with_heading(), _ => choice, keep_ids: true)
}

test "names are settled as usual, and a renamed copy keeps its identifier" {
  both = paste_text(:keep_both)
  expect entries(both) == "1>1, 2>2 renamed, 3>3"
  expect both.tree.by_id[2].value == "Heading 2: bold"
  expect entries(paste_text(:use_theirs)) == "2>10 adopted, 3>3"
  expect paste_text(:ask) fails :names_taken([2])
}

test "clashes are settled and listed in the usual order, whichever copies keep their identifiers" {
  source = Document.of([node(1, "Heading: a"), node(2, "Heading: b"), node(3, "Heading: c")])
  destination = Document.of([node(2, "Heading: light")])
  copied = styles.paste(source, [1, 2, 3], destination, _ => :keep_both, keep_ids: true)
  expect copied.tree.nodes().map(each => "{each.id} {each.value}")
    == ["2 Heading: light", "1 Heading 2: a", "100 Heading 3: b", "3 Heading 4: c"]
  expect styles.paste(source, [1, 2, 3], destination, _ => :ask, keep_ids: true) fails :names_taken(
    [1, 2, 3]
  )
}
