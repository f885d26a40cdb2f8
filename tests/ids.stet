// Identifiers for the tests and the scripts.

// A supply that counts up from `first`. Pass it to a copy as `() => supply.next()`.
pub data Counter { first: Int, drawn: Int = 0 }

pub fn Counter.next(edit self) -> Int {
  @drawn += 1
  @first + @drawn - 1
}
