import branches { LooseReference, Policy }
import ./styles { Document, article, entries, node, paste, targets, with_heading }

test "an adopted definition isn't copied, and brings nothing" {
  copied = paste(article(), [3], with_heading(), _ => :use_theirs)
  expect entries(copied) == "2>10 adopted, 3>100" and copied.loose.is_empty()
  expect copied.tree.nodes() == [node(10, "Heading: light"), node(100, "text", [(:bring, 10)])]
}

test "the namesake with the same identifier is preferred" {
  destination = Document.of([node(10, "Heading: light"), node(2, "Heading: thin")])
  expect entries(paste(article(), [3], destination, _ => :use_theirs)) == "2>2 adopted, 3>100"
}

test "a definition with no namesake is copied" {
  expect entries(paste(article(), [3], Document.of([]), _ => :use_theirs)) == "1>101, 2>102, 3>100"
}

test "a namesake is adopted even if the paste goes inside it, or another node is equal" {
  inside = paste(article(), [3], with_heading(), _ => :use_theirs, :last_in(10))
  expect entries(inside) == "2>10 adopted, 3>100"

  inks = Document.of([node(10, "Ink: blue"), node(11, "Ink: black")])
  expect entries(paste(article(), [2], inks, _ => :use_theirs)) == "1>10 adopted, 2>100"
}

fn round_button() -> Document {
  Document.of([
    node(1, "Button: round"),
    node(2, "Icon: star", parent: 1),
    node(3, "Label: OK", parent: 1),
    node(4, "edge", parent: 1),
    node(5, "shadow", parent: 1),
    node(6, "use", [(:bring, 1), (:keep, 2), (:clear, 3), (:bring, 4), (:bring, 5)]),
  ])
}

fn square_button() -> Document {
  Document.of([
    node(10, "Button: square"),
    node(11, "border", parent: 10),
    node(12, "Label: Go", parent: 10),
    node(2, "photo"),
  ])
}

test "a reference of any kind points at its target's counterpart, or is emptied and reported" {
  copied = paste(round_button(), [6], square_button(), _ => :use_theirs)
  expect entries(copied) == "1>10 adopted, 3>12 adopted, 4>11 adopted, 6>100"
  expect targets(copied, 100) == [10, none, 12, 11, none]
  expect copied.loose == [
    LooseReference { node: 100, index: 1, target: 2, reason: :no_counterpart },
    LooseReference { node: 100, index: 4, target: 5, reason: :no_counterpart },
  ]
}

test "a selected part of an adopted definition is still copied" {
  copied = paste(round_button(), [6, 2], square_button(), _ => :use_theirs)
  expect entries(copied) == "1>10 adopted, 2>100, 3>12 adopted, 4>11 adopted, 6>101"
  expect copied.tree.by_id[100] == node(100, "Icon: star")
  expect targets(copied, 101) == [10, 100, 12, 11, none]
  expect copied.loose
    == [LooseReference { node: 101, index: 4, target: 5, reason: :no_counterpart }]
}

test "the identifier of a part with no counterpart is free" {
  copied = paste(round_button(), [6], square_button(), _ => :use_theirs, first_id: 5)
  expect targets(copied, 5) == [10, none, 12, 11, none]
}

test "an adopted definition's own references aren't reported" {
  destination = Document.of([node(10, "Heading: bold", [(:bring, none)])])
  expect paste(article(), [3], destination, _ => :use_theirs).loose.is_empty()
}

// Node 3 is a definition that refers to a part of another.
fn with_rule(kind: Policy) -> Document {
  Document.of([
    node(1, "Pen: red"),
    node(2, "tip", parent: 1),
    node(3, "rule", [(kind, 2)]),
    node(4, "use", [(:bring, 1), (:bring, 3)]),
  ])
}

test "a definition only equals a branch that names exactly the counterpart" {
  kind = each(Policy.all)
  destination = Document.of([
    node(10, "Pen: blue"),
    node(11, "nib", parent: 10),
    node(2, "nib"),
    node(3, "rule", [(kind, 2)]),
    node(12, "rule", [(kind, none)]),
    node(13, "rule", [(kind, 11)]),
  ])
  expect paste(with_rule(kind), [4], destination, _ => :use_theirs).new_ids[3] == 13
}

test "with no counterpart, it only equals one whose reference is empty, and that's reported" {
  kind = each(Policy.all)
  destination = Document.of([
    node(10, "Pen: blue"),
    node(2, "tip"),
    node(3, "rule", [(kind, 2)]),
    node(12, "rule", [(kind, none)]),
  ])
  copied = paste(with_rule(kind), [4], destination, _ => :use_theirs)
  expect entries(copied) == "1>10 adopted, 3>12 reused, 4>100"
  expect copied.loose == [LooseReference { node: 12, index: 0, target: 2, reason: :already_empty }]
}

test "a counterpart isn't mistaken for the source's node with the same identifier" {
  destination = Document.of([node(3, "Ink: blue"), node(1, "Heading: bold", [(:bring, 3)])])
  copied =
    paste(article(), [3], destination, name => if name == "Ink" { :use_theirs } else { :ask })
  expect entries(copied) == "1>3 adopted, 2>1 reused, 3>100"
}
