// A reused node may lack a reference that its original has, which the user has to hear about.
import ./paste { entries, paste, report }
import ./sketch

const form = "1=title 2=rule clear:1 3=field bring:2"

test "a second paste reports the reference that the first one cleared" {
  first = paste(form, "3", "", first_id: 100)
  expect entries(first) == "2>101, 3>100" and report(first) == "101[0] 1 cleared"

  second = paste(form, "3", sketch.show(first.tree), first_id: 200)
  expect entries(second) == "2>101 reused, 3>200"
  expect report(second) == "101[0] 1 already_empty"
}

test "so does a first paste, if the form has such a rule already" {
  expect report(paste(form, "3", "x=rule clear:")) == "x[0] 1 already_empty"
}

test "nothing is reported if the equal still names the target" {
  copied = paste(form, "3", form, first_id: 100)
  expect sketch.show(copied.tree) == "{form} 100=field bring:2"
  expect entries(copied) == "2>2 reused, 3>100" and copied.loose.is_empty()
}

test "nodes that reuse the same one report each different target once, and no empty one" {
  rules = "3=rule clear:1 4=rule clear:2 5=rule clear:1 6=rule clear:"
  source = "1=title 2=footer {rules} 7=field bring:3 bring:4 bring:5 bring:6"
  copied = paste(source, "7", "10=rule clear:", first_id: 100)
  expect sketch.show(copied.tree) == "10=rule clear: 100=field bring:10 bring:10 bring:10 bring:10"
  expect report(copied) == "10[0] 1 already_empty, 10[0] 2 already_empty"
}

test "a loss is reported for any part of a reused definition" {
  source = "1=title 2=rules( 3=rule bring:2 clear:1 ) 4=field bring:2"
  copied = paste(source, "4", "12=rules( 13=rule bring:12 clear: )", first_id: 100)
  expect entries(copied) == "2>12 reused, 3>13 reused, 4>100"
    and report(copied) == "13[1] 1 already_empty"
}

test "a loss is reported even if the source lacked the target, as it is for a copy" {
  source = "a bring:g g=rule clear:gone"
  expect report(paste(source, "a", "")) == "2[0] gone cleared"
  expect report(paste(source, "a", "x=rule clear:")) == "x[0] gone already_empty"
}

test "a selected part of a reused definition has its loss reported at its copy" {
  copied = paste("t g=rules( b=rule clear:t ) a bring:g", "a b", "x=rules( y=rule clear: )")
  expect report(copied) == "1[0] t cleared"
}
