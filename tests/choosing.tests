// Which of several equals is reused.
import ./paste { entries, paste }
import ./sketch

const star = "1=gold 2=star bring:1( 3=gold )"

test "an equal with the same identifier is chosen before one that comes first" {
  expect entries(paste("a bring:g g=red", "a", "x=red g=red")) == "a>1, g>g reused"
}

test "of the other equals where definitions go, the first is chosen" {
  expect entries(paste("a bring:g g=red", "a", "g=blue x=red y=red")) == "a>1, g>x reused"
}

test "a second paste uses the definition that the first brought, and not a part of its shape" {
  first = paste(star, "2", "", first_id: 100)
  expect entries(first) == "1>102, 2>100, 3>101"

  second = paste(star, "2", sketch.show(first.tree), first_id: 200)
  expect entries(second) == "1>102 reused, 2>200, 3>201"
  expect second.tree.by_id["200"].references[0].target == "102"
}

test "an equal that's where definitions go is chosen, or else the first in document order" {
  destination = "10=gold 11=library( 12=gold 13=gold ) 14=page"
  cases: List<(Text?, Text)> = [(none, "10"), ("11", "12"), ("14", "10")]
  for (definitions_in, equal) in cases {
    copied = paste(star, "2", destination, :last_in(none), definitions_in, 100)
    expect entries(copied) == "1>{equal} reused, 2>100, 3>101"
  }
}

test "a part of something else is reused if there's no other equal, or if it has the same identifier" {
  (destination, equal) =
    each(("10=library( 11=gold )", "11"), ("10=gold 11=library( 1=gold )", "1"))
  copied = paste(star, "2", destination, first_id: 100)
  expect entries(copied) == "1>{equal} reused, 2>100, 3>101"
}

test "each definition chooses for itself, so two that shared a color may end up on two" {
  source = "1=gold 2=gradient bring:1 3=star bring:1 bring:2"
  destination = "10=gold 11=gold 12=gradient bring:11"
  copied = paste(source, "3", destination, first_id: 100)
  expect entries(copied) == "1>10 reused, 2>12 reused, 3>100"
  expect sketch.show(copied.tree) == "{destination} 100=star bring:10 bring:12"
    and copied.loose.is_empty()
}

test "an earlier paste's shape is chosen, if it went where definitions go and comes first" {
  source = "1=gold 2=star bring:1 3=gold"
  first = paste(source, "2 3", "", first_id: 100)
  expect entries(first) == "1>102, 2>100, 3>101" and first.loose.is_empty()

  second = paste(source, "2 3", sketch.show(first.tree), first_id: 200)
  expect entries(second) == "1>101 reused, 2>200, 3>201"
  expect second.tree.by_id["200"].references[0].target == "101" and second.loose.is_empty()
}
