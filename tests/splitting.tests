// A selected branch can be inside a definition, but one node can't arrive in two places.
import ./paste { pasted }

const drawing = "1=symbol( 2=left 3=right ) 4=use bring:1"

test "a definition doesn't arrive without its selected part" {
  answer = pasted(drawing, "4 2", "") catch error { "{error}" }
  expect answer == "2 is selected, but is part of the definition 1"
}
