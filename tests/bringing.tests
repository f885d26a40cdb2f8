import ./paste { paste, pasted, report }
import ./sketch

test "a definition arrives with its descendants, at the end of the node that's meant for it" {
  source = "defs( g=fade( s=red t=blue ) unused ) a bring:g"
  copied = paste(source, "a", "d( x ) page", :last_in("page"), "d")
  expect sketch.show(copied.tree) == "d( x 2=fade( 3=red 4=blue ) ) page( 1 bring:2 )"
  expect copied.new_ids.size == 4 and copied.new_ids["t"] == "4"
}

test "a definition arrives once, however many references lead to it" {
  source = "a bring:g bring:g bring:h b bring:g g=one h=two bring:g"
  expect pasted(source, "a b", "") == "1 bring:3 bring:3 bring:4 2 bring:3 3=one 4=two bring:3"
}

test "definitions in a loop each arrive once" {
  source = "a bring:g g bring:h h bring:g bring:h bring:a"
  expect pasted(source, "a", "") == "1 bring:2 2 bring:3 3 bring:2 bring:3 bring:1"
}

test "a definition that's also selected arrives once, with the selection" {
  expect pasted("a bring:g g", "a g", "d", definitions_in: "d") == "d 1 bring:2 2"
}

test "a definition inside another arrives once, whichever is found first" {
  expect pasted("a bring:s bring:g g( s )", "a", "") == "1 bring:3 bring:2 2( 3 )"
  expect pasted("a bring:g bring:s g( s )", "a", "") == "1 bring:2 bring:3 2( 3 )"
}

test "a definition's own references follow their policies" {
  copied = paste("a bring:g g keep:x( s clear:x bring:h ) h x", "a", "")
  expect sketch.show(copied.tree) == "1 bring:2 2 keep:x( 3 clear: bring:4 ) 4"
  expect report(copied) == "3[0] x cleared, 2[0] x missing"
}

test "every kind of reference follows a definition that another one brought" {
  expect pasted("a keep:g clear:g bring:g g", "a", "") == "1 keep:2 clear:2 bring:2 2"
}

test "a target that the source lacks can't be brought, so the reference is kept" {
  copied = paste("a bring:x bring:y", "a", "x")
  expect sketch.show(copied.tree) == "x 1 bring:x bring:y"
  expect report(copied) == "1[1] y missing"
}

test "a branch can't bring a copy of the definition that holds it" {
  source = "g( a bring:g b keep:a )"
  expect paste(source, "a", "d", definitions_in: "d") fails :splits_definition("g", "a")
}

test "the node for definitions has to be there, even if none is brought" {
  expect paste("a", "a", "x", definitions_in: "d") fails :not_in_destination("d")
}

test "a definition doesn't come between a copy and the sibling that it should follow" {
  expect pasted("g=red a=dot bring:g", "a", "x", :after("x")) == "x 1=dot bring:2 2=red"
}
