// Copies from documents that have 40,000 identical definitions. Each call has 2 s and 500 MB, and
// would pass them if it compared each definition with each. An argument sets the number.
import branches { Node, Place, Policy, Reference, Tree }
import tasks
import ./cost { node }
import /tests/ids { Counter }

type Document = Tree<Int, Policy, Text>
type BigNode = Node<Int, Policy, Text>

data Call {
  source: List<BigNode>,
  selection: List<Int> = [2],
  destination: List<BigNode>,
  place: Place<Int> = :last_in(none),
  definitions_in: Int? = none,
}

fn Call.paste(self, source: Document, destination: Document) -> branches.Copied<Int, Policy, Text> {
  var supply = Counter { first: 1_000_001 }
  branches.duplicate(
    source,
    @selection,
    destination,
    @place,
    @definitions_in,
    kind => kind,
    () => supply.next(),
  )
}

fn counts(added: Int, reused: Int) -> Text { "adds {added} and reuses {reused}" }

fn check_call(shape: Str, n: Int, call: Call, expected: Text) {
  (from, to) = (Document.of(call.source), Document.of(call.destination))
  limits = tasks.Limits { cpu: :total(50us * n), memory: 12_500 * n }
  cost.check(shape, limits, expected, () => {
    copied = call.paste(from, to) catch :splits_definition(definition, branch) {
      return "splits {definition} at {branch}"
    }

    counts(copied.tree.by_id.size - to.by_id.size, copied.reused.size)
  })
}

// Gives each node with this value a reference that would be cleared, to an owner of its own. For
// each, the destination also gets a double whose reference is empty, as an earlier paste would add.
fn Call.with_owners(self, value: Str) -> Call {
  doubles = @destination
    .filter(each => each.value == value)
    .map(each => Node { ..owned(each, none), id: -2 * each.id })
  Call {
    ..self,
    source: @source.map(each => if each.value == value {
      owned(each, 1 - 2 * each.id)
    } else {
      each
    }),
    destination: @destination.map(each => if each.value == value {
      owned(each, 1 - 2 * each.id)
    } else {
      each
    }) + doubles,
  }
}

fn owned(each: BigNode, owner: Int?) -> BigNode {
  Node {
    ..each,
    references: each.references + [Reference<Int, Policy> { kind: :clear, target: owner }],
  }
}

fn check_styles(n: Int) {
  document = [node(1, "theme"), node(2, "group")]
    + List.filled_by(n, i => node(10 + i, "style", [1]))
    + List.filled_by(n, i => node(10 + n + i, "shape", [10 + i], 2))
  source = document + [node(3, "gold"), node(4, "star", [3], 2)]
  with_gold = Call { source, destination: document, definitions_in: 1 }
  check_call("definitions that go in the styles' theme", n, with_gold, counts(2 * n + 4, 0))
  check_call(
    "the same, if they have owners",
    n,
    with_gold.with_owners("style"),
    counts(2 * n + 4, 0),
  )

  in_theme = Call { source: document, destination: document, place: :last_in(1) }
  check_call("a selection that goes there", n, in_theme, counts(2 * n + 2, 0))
  check_call(
    "the same, if they have owners",
    n,
    in_theme.with_owners("style"),
    counts(2 * n + 2, 0),
  )
}

fn check_rows(n: Int) {
  rows = List.filled_by(n, i => node(10 + i, "row"))
  cells = List.filled_by(n, i => node(10 + n + i, "cell", [10 + i], 10 + i))
  call = Call {
    source: rows + cells,
    selection: cells.map(cell => cell.id),
    destination: rows + cells,
    place: :after_originals,
  }

  check_call("cells beside themselves", n, call, "splits 10 at {10 + n}")
}

// Returns a call whose destination is the result of a first paste into an empty tree.
fn second_paste(source: [BigNode]) -> Call {
  first = Call { source, destination: [] }
  Call { ..first, destination: first.paste(Document.of(source), Document.of([])).tree.nodes() }
}

fn check_steps(n: Int) {
  source = [node(1, "start"), node(2, "result", List.filled_by(n, i => 10 + 2 * i))]
    + List.filled_by(n, i => node(10 + 2 * i, "step", [if i > 0 { 9 + 2 * i } else { 1 }]))
    + List.filled_by(n, i => node(11 + 2 * i, "output", parent: 10 + 2 * i))
  check_call("steps, a second time", n, second_paste(source), counts(1, 2 * n + 1))

  with_start = Call { source, selection: [1, 2], destination: source }
  check_call("steps, with their start", n, with_start, counts(2 * n + 2, 0))
}

fn check_formulas(n: Int) {
  source = [node(2, "group", [1]), node(1, "table", [3]), node(3, "formula", [1])]
    + List.filled_by(n, i => node(10 + i, "cell", parent: 1))
    + List.filled_by(n, i => node(10 + n + i, "formula", [10 + i]))
    + List.filled_by(n, i => node(10 + 2 * n + i, "field", [10 + n + i], 2))
  check_call("formulas, a second time", n, second_paste(source), counts(n + 1, 2 * n + 2))
}

// The root of this definition looks like its inner nodes, and each rule refers to one of its panes.
fn check_panes(n: Int) {
  panes = n / 2
  layout = List.filled_by(2 * panes - 1, at => {
    k = at + 1
    node(
      10 + k,
      if k < panes { "split" } else { "pane" },
      parent: if k > 1 { 10 + k / 2 } else { none },
    )
  })

  source = [node(2, "group", [11])]
    + layout
    + List.filled_by(panes, i => node(10 + 2 * panes + i, "rule", [10 + panes + i]))
    + List.filled_by(panes, i => node(10 + 3 * panes + i, "field", [10 + 2 * panes + i], 2))
  check_call(
    "rules for panes, a second time",
    n,
    second_paste(source),
    counts(panes + 1, 3 * panes - 1),
  )
}

fn check_rules(n: Int) {
  document = [node(1, "symbol"), node(3, "anchor", parent: 1), node(2, "group", [1])]
    + List.filled_by(n, i => node(10 + i, "rule", [3], kind: :keep))
    + List.filled_by(n, i => node(10 + n + i, "field", [10 + i], 2))
  call = Call { source: document, selection: [2, 3], destination: document }
  check_call("rules whose anchor is selected", n, call, counts(2 * n + 2, 1))
  check_call("the same, if they have owners", n, call.with_owners("rule"), counts(2 * n + 2, 1))
}

fn main() {
  n = cost.size_or(40_000)

  check_styles(n)
  check_rows(n)
  check_steps(n)
  check_formulas(n)
  check_panes(n)
  check_rules(n)
}
