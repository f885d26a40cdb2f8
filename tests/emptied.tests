// A reused node may lack a reference that its original has, which the user has to hear about.
import ./paste { entries, paste, report }
import ./sketch

const form = "1=title 2=rule clear:1 3=field bring:2"

test "a second paste reports the reference that the first one cleared" {
  first = paste(form, "3", "", first_id: 100)
  expect entries(first) == "2>101 3>100" and report(first) == "101[0] 1 cleared"

  second = paste(form, "3", sketch.show(first.tree), first_id: 200)
  expect entries(second) == "2>101 3>200"
  expect report(second) == "101[0] 1 already_empty"
}
