import ./paste { entries, paste, paste_named, pasted, report }
import ./sketch

test "a kept reference still points at its target" {
  copied = paste("a keep:x x", "a", "x")
  expect sketch.show(copied.tree) == "x 1 keep:x" and copied.loose.is_empty()
}

test "a kept reference is reported if the destination lacks its target" {
  copied = paste("a keep:a keep:x x", "a", "y")
  expect sketch.show(copied.tree) == "y 1 keep:1 keep:x"
  expect report(copied) == "1[1] x missing"
}

test "a cleared reference keeps its position, and is reported even if its target is there" {
  copied = paste("a clear:x keep:x x", "a", "x")
  expect sketch.show(copied.tree) == "x 1 clear: keep:x"
  expect report(copied) == "1[0] x cleared"
}

test "a reference between copied nodes isn't cleared" {
  expect pasted("a clear:b b clear:b", "a b", "") == "1 clear:2 2 clear:2"
}

test "a reference that was always empty isn't reported" {
  expect paste("a clear: keep:", "a", "x keep:").loose.is_empty()
}

test "the destination's own dangling references are reported apart" {
  copied = paste("a keep:gone", "a", "x clear:a")
  expect sketch.show(copied.tree) == "x clear:a 1 keep:gone"
  expect report(copied) == "x[0] a already_missing, 1[0] gone missing"
}

test "one call can report all five reasons" {
  source = "1=title 2='Pen: red'( 3=tip ) 4=rule clear:1 5=field clear:1 keep:1 bring:3 bring:4"
  destination = "10='Pen: blue' 11=rule clear: 12=link keep:99"
  copied = paste_named(source, "5", destination, _ => :use_theirs)
  expect entries(copied) == "2>10 adopted, 4>11 reused, 5>100"
  expect report(copied).split(',').map(each => each.trim()).sorted() == [
    "100[0] 1 cleared",
    "100[1] 1 missing",
    "100[2] 3 no_counterpart",
    "11[0] 1 already_empty",
    "12[0] 99 already_missing",
  ]
}
