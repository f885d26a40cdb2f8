import random

// Starts with all pairs that have the same label, and drops those whose edges disagree.
fn alike_pairs(labels: [Int], targets: [List<Int?>]) -> Set<(Int, Int)> {
  var pairs = Set<(Int, Int)>()
  for a in 0..labels.size {
    for b in 0..labels.size {
      if labels[a] == labels[b] { pairs.add((a, b)) }
    }
  }

  loop {
    remaining = pairs.filter(
      ((a, b)) => [0, 1].all(slot => match (targets[a][slot], targets[b][slot]) {
        (some(x), some(y)) => pairs.has((x, y))
        (none, none) => true
        else => false
      })
    )

    if remaining.size == pairs.size { return pairs }
    pairs = remaining
  }
}

test "the classes are those that a comparison of all pairs finds" {
  var rng = random.new(1)
  for _ in 0..1000 {
    size = rng.below(12)
    labels = List.filled_by(size, _ => if rng.chance(0.8) { 5 } else { -1 })
    targets = List.filled_by(size, _ => {
      [0.9, 0.2].map(chance => if rng.chance(chance) { some(rng.below(size)) } else { none })
    })

    var edges = List<Edge>()
    for from, slots in targets {
      for slot, target in slots {
        if target is some(to) { edges.push(Edge { from, slot, to }) }
      }
    }

    class_of = refine(labels, edges)
    pairs = alike_pairs(labels, targets)
    vertices = List.filled_by(size, vertex => vertex)
    for a in vertices {
      expect vertices.filter(b => class_of[a] == class_of[b])
        == vertices.filter(b => pairs.has((a, b)))
    }
  }
}
