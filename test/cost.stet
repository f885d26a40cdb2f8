// What the scripts that limit a copy's time and memory share. It has no main, so it isn't one.
import branches { Node, Policy, Reference }
import tasks { Limits }

data WrongAnswer { shape: Text, found: Text, expected: Text }
data TooCostly { shape: Text }

// Returns the size that the script's argument gives, if it has one.
pub fn size_or(usual: Int) -> Int {
  [word, ..] = Env.args() else return usual
  word.to_int() else panic("the size is a number")
}

// Each kind of reference is its own policy.
pub fn node<Value: Copy + Owned>(
  id: Int,
  take value: Value,
  targets: [Int] = [],
  parent: Int? = none,
  kind: Policy = :bring,
) -> Node<Int, Policy, Value> {
  Node { id, parent, value, references: targets.map(target => Reference { kind, target }) }
}

// Returns limits that a copy between trees of this many nodes passes if some step is quadratic.
pub fn limits_for(size: Int) -> Limits {
  Limits { cpu: :total(1s + 50us * size), memory: (1 << 20) + 4096 * size }
}

// Prints how long a paste takes, and fails if it passes its limits or gives another answer.
pub fn check<Answer: Equal + Shown + Copy + Owned, Failure: Copy>(
  shape: Str,
  limits: Limits,
  expected: Answer,
  paste: concurrent fn() -> Answer fails Failure,
) {
  start = Clock.monotonic()
  found = tasks.isolated(limits: limits, paste) catch tasks.StopReport(_) {
    fail TooCostly { shape }
  }

  Console.print("{shape}: {(Clock.monotonic() - start).ms()} ms")
  if found != expected {
    fail WrongAnswer { shape, found: "{found}", expected: "{expected}" }
  }
}
