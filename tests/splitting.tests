// A selected branch can be inside a definition, but one node can't arrive in two places.
import branches
import ./paste { as_named, entries, paste, pasted }
import ./sketch

const drawing = "1=symbol( 2=left 3=right ) 4=use bring:1"

test "a definition doesn't arrive without its selected part" {
  answer = pasted(drawing, "4 2", "") catch error { "{error}" }
  expect answer == "2 is selected, but is part of the definition 1"
}

test "a second, broken symbol isn't made in its own drawing" {
  expect paste(drawing, "4 2", drawing, :after_originals) fails :splits_definition("1", "2")
}

test "the refusal comes before any identifier is drawn" {
  var drawn = 0
  offer: Text? = each(some("100"), none)
  expect branches.duplicate(
    sketch.read(drawing),
    ["4", "2"],
    sketch.read(""),
    :last_in(none),
    none,
    as_named,
    () => {
      drawn += 1
      offer
    },
  ) fails :splits_definition("1", "2")
  expect drawn == 0
}

test "a node that isn't there is refused first" {
  expect paste(drawing, "4 2 99", "") fails :not_in_source("99")
  expect paste(drawing, "4 2", "", :after("99")) fails :not_in_destination("99")
  expect paste(drawing, "4 2", "", definitions_in: "99") fails :not_in_destination("99")
}

test "the refusal names the first branch in the source's order" {
  expect paste(drawing, "3 4 2", "") fails :splits_definition("1", "2")
  expect paste("g( b( c ) ) a bring:g", "c b a", "") fails :splits_definition("g", "b")
}

test "the refusal names the outermost definition" {
  source = "9=library( 1=symbol( 2=left 3=right ) ) 4=use bring:1 bring:9"
  expect paste(source, "4 3", "") fails :splits_definition("9", "3")
  expect paste("page( g( s( b ) ) ) a bring:g", "a b", "") fails :splits_definition("g", "b")
}

test "the refusal passes over a branch whose definition is reused" {
  source = "g=one( b ) h=two( c ) a bring:g bring:h"
  expect paste(source, "a b c", "x=one( y )") fails :splits_definition("h", "c")
}

test "a part can be selected if its definition is reused" {
  copied = paste(drawing, "4 2", "11=symbol( 12=left 13=right )", first_id: 100)
  expect sketch.show(copied.tree) == "11=symbol( 12=left 13=right ) 100=left 101=use bring:11"
  expect entries(copied) == "1>11 reused, 2>100, 3>13 reused, 4>101" and copied.loose.is_empty()
}

test "a part can be selected along with its whole definition" {
  copied = paste(drawing, "4 2 1", "", first_id: 100)
  expect sketch.show(copied.tree) == "100=symbol( 101=left 102=right ) 103=use bring:100"
  expect entries(copied) == "1>100, 2>101, 3>102, 4>103"
}

test "a part can be copied separately, or with a reference that's kept" {
  first = pasted(drawing, "4", "")
  expect pasted(drawing, "2", first) == "1=use bring:2 2=symbol( 3=left 4=right ) 5=left"
  expect pasted(drawing.replace("bring", "keep"), "4 2", "") == "2=left 3=use keep:1"
}
