import ./paste { article, entries, letter, paste_named, report }
import ./sketch

test "an adopted definition isn't copied, and brings nothing" {
  copied = paste_named(article, "3", letter, _ => :use_theirs)
  expect entries(copied) == "2>10 adopted, 3>100" and copied.loose.is_empty()
  expect sketch.show(copied.tree) == "{letter} 100=text bring:10"
}

test "the namesake with the same identifier is preferred" {
  copied = paste_named(article, "3", "{letter} 2='Heading: thin'", _ => :use_theirs)
  expect entries(copied) == "2>2 adopted, 3>100"
}

test "a definition with no namesake is copied" {
  expect entries(paste_named(article, "3", "", _ => :use_theirs)) == "1>101, 2>102, 3>100"
}

test "a namesake is adopted even if the paste goes inside it, or another node is equal" {
  inside = paste_named(article, "3", letter, _ => :use_theirs, :last_in("10"))
  expect entries(inside) == "2>10 adopted, 3>100"

  inks = "10='Ink: blue' 11='Ink: black'"
  expect entries(paste_named(article, "2", inks, _ => :use_theirs)) == "1>10 adopted, 2>100"
}

const round_button = "1='Button: round'( 2='Icon: star' 3='Label: OK' 4=edge 5=shadow )"
  + " 6=use bring:1 keep:2 clear:3 bring:4 bring:5"

const square_button = "10='Button: square'( 11=border 12='Label: Go' ) 2=photo"

test "a reference of any kind points at its target's counterpart, or is emptied and reported" {
  copied = paste_named(round_button, "6", square_button, _ => :use_theirs)
  expect entries(copied) == "1>10 adopted, 3>12 adopted, 4>11 adopted, 6>100"
  expect sketch.show(copied.tree)
    == "{square_button} 100=use bring:10 keep: clear:12 bring:11 bring:"
  expect report(copied) == "100[1] 2 no_counterpart, 100[4] 5 no_counterpart"
}

test "parts with no name pair by their positions, even if an equal is beside the counterpart" {
  source = "1='Palette: warm'( 2=red 3=gold ) 4=star bring:3"
  destination = "10='Palette: warm'( 11=black 12=red 13=gold )"
  copied = paste_named(source, "4", destination, _ => :use_theirs)
  expect entries(copied) == "1>10 adopted, 2>11 adopted, 3>12 adopted, 4>100"
  expect sketch.show(copied.tree) == "{destination} 100=star bring:12" and copied.loose.is_empty()
}

test "a selected part of an adopted definition is still copied" {
  copied = paste_named(round_button, "6 2", square_button, _ => :use_theirs)
  expect entries(copied) == "1>10 adopted, 2>100, 3>12 adopted, 4>11 adopted, 6>101"
  expect sketch.show(copied.tree)
    == "{square_button} 100='Icon: star' 101=use bring:10 keep:100 clear:12 bring:11 bring:"
  expect report(copied) == "101[4] 5 no_counterpart"
}

test "the identifier of a part with no counterpart is free" {
  copied = paste_named(round_button, "6", square_button, _ => :use_theirs, first_id: 5)
  expect sketch.show(copied.tree) == "{square_button} 5=use bring:10 keep: clear:12 bring:11 bring:"
}

test "an adopted definition's own references aren't reported" {
  expect paste_named(article, "3", "10='Heading: bold' bring:", _ => :use_theirs).loose.is_empty()
}

// Node 3 is a definition that refers to a part of another.
fn with_rule(kind: Str) -> Text {
  "1='Pen: red'( 2=tip ) 3=rule {kind}:2 4=use bring:1 bring:3"
}

test "a definition only equals a branch that names exactly the counterpart" {
  kind = each("keep", "clear", "bring")
  destination = "10='Pen: blue'( 11=nib ) 2=nib 3=rule {kind}:2 12=rule {kind}: 13=rule {kind}:11"
  expect paste_named(with_rule(kind), "4", destination, _ => :use_theirs).new_ids["3"] == "13"
}

test "with no counterpart, it only equals one whose reference is empty, and that's reported" {
  kind = each("keep", "clear", "bring")
  destination = "10='Pen: blue' 2=tip 3=rule {kind}:2 12=rule {kind}:"
  copied = paste_named(with_rule(kind), "4", destination, _ => :use_theirs)
  expect entries(copied) == "1>10 adopted, 3>12 reused, 4>100"
  expect report(copied) == "12[0] 2 already_empty"
}

test "a counterpart isn't mistaken for the source's node with the same identifier" {
  destination = "3='Ink: blue' 1='Heading: bold' bring:3"
  copied =
    paste_named(article, "3", destination, name => if name == "Ink" { :use_theirs } else { :ask })
  expect entries(copied) == "1>3 adopted, 2>1 reused, 3>100"
}
