# branches
This package duplicates branches of a tree whose nodes refer to one another, such as a group in a drawing or a section of a form.

References inside the copy point at the copy. You say what happens to each kind of reference that leaves it: it's kept, it's cleared, or its target is brought along. A target that's brought, such as a color or a style, is called a *definition*, and it isn't copied if the destination already has an equal one. You get back the new tree, a table from old identifiers to new, and a list of the references that were left without a target.

## A first copy
Run `stet add DIR scope/branches` in your project, where DIR is this folder. Then put this program in src/main.stet, and run `stet run`. It copies a star from a flyer to a poster that already has the star's color, and prints what its comments say.

```stet
import scope/branches { Node, Policy, Reference, Tree }

type Link = fill | connects_to
type Drawing = Tree<Int, Link, Text>  // The types of identifiers, kinds of reference and values.

table policy(link: Link) -> Policy {
  :fill        => :bring
  :connects_to => :clear
}

fn main() {
  flyer = Drawing.of([
    Node { id: 1, value: "gold" },
    Node { id: 2, value: "title" },
    Node { id: 3, value: "star", references: [Reference { kind: :fill, target: 1 }] },
    Node {
      id: 4,
      parent: 3,
      value: "arrow",
      references: [Reference { kind: :connects_to, target: 2 }],
    },
  ])
  poster = Drawing.of([Node { id: 10, value: "page" }, Node { id: 11, value: "gold" }])

  var last_id = 99
  copied = branches.duplicate(flyer, [3], poster, :last_in(10), none, policy, () => {
    last_id += 1
    last_id
  })

  Console.print("{copied.new_ids[3]} is filled with {copied.new_ids[1]}")  // 100 is filled with 11
  for loose in copied.loose { Console.print("{loose.node} lost {loose.target}") }  // 101 lost 2
}
```

There's a longer example in this folder, which you can try with `stet run demo/main.stet`.

## Trees
`Tree.of(nodes)` builds a tree from a flat list, in which siblings are in order, and a node with no parent is at the top level. It fails with a `TreeError` if an identifier is repeated, a parent is missing or the parents form a loop. You can read a tree with `by_id`, `has(id)`, `children(parent)` and `nodes()`.

## Copying
`duplicate` takes these arguments, in this order.

| Argument | What it is |
|-|-|
| `source`, `selection` | A tree, and the roots of the branches to copy. They may repeat or overlap. |
| `destination` | The tree to copy into, which can be the source. |
| `place` | `:first_in(parent)`, `:last_in(parent)`, `:after(sibling)`, or `:after_originals` to put each copy beside its original. A parent of `none` is the top level. |
| `definitions_in` | The parent for definitions that are brought along. |
| `policy` | A function that returns `:keep`, `:clear` or `:bring` for each kind of reference. |
| `fresh_id` | The *supply*, which returns another identifier on each call, or `none` if it has run out. Those that are in use are passed over. |
| `keep_ids` | Whether copies [keep their identifiers](#keeping-identifiers) where they can. It's false if you leave it out. |

A reference of any kind follows its target if that's copied or reused. Otherwise `:keep` leaves it naming the same identifier, and `:clear` empties it. `:bring` takes the target and its descendants along as a definition, whose own references follow the same policy. If the source has no such target, the reference is kept.

The result has these fields.

| Field | What it is |
|-|-|
| `tree` | The destination with the copies in it. |
| `new_ids` | The table from old identifiers to new, for nodes that were copied, reused or adopted. |
| `reused` | The old identifiers of the nodes that were reused. |
| `loose` | Each reference without a target, as its node, its index, the target that it named and a reason. |
| `adopted`, `renamed` | The old identifiers of the nodes that `duplicate_named` adopted, and of those whose copies it renamed. |

| Reason | What it means |
|-|-|
| `:cleared` | A copy's reference was emptied. |
| `:missing` | A copy's reference names a node that isn't in the new tree. |
| `:already_missing` | A reference at the destination already named a node that isn't there. |
| `:already_empty` | A reused node's reference has a target in the source, and none in its equal. The entry gives the equal and the source's target. If several nodes reuse that equal, each different target is listed once. |
| `:no_counterpart` | A copy's reference led to a part that an [adopted](#named-definitions) definition lacks, so it was emptied. |

A call fails with a `CopyError` if a node that you name isn't there, if it would [split a definition](#limits), or if the supply runs out or repeats itself. Those are checked in that order, and only the last draws any identifier.

## Reusing definitions
A definition is equal to a branch anywhere in the destination if they have the same shape and values, and their references lead to equal places, loops included.
- A kept reference has to name the same identifier in both. One that would be cleared has to do that, or be empty in the equal.
- A reference into a definition has to land on the same part of its equal, and one that leads to another definition has to leave the equal too.
- A definition that leads to a selected node outside itself is always copied, since it has to point at that node's copy.

Of several equals, the one with the same identifier is reused. Or else it's the first that's a direct child of `definitions_in`, which means a top-level node if that's `none`. If there's neither, it's the first in document order.

If your values hold floats, or a part such as a label that shouldn't count, call `duplicate_by`. It takes a function after `fresh_id` that returns what to compare, as in `stroke => stroke.width.bits()`.

## Named definitions
Styles and symbols have names, and `duplicate` would add a second "Heading" if the destination's had been edited. `duplicate_named` settles such clashes. This paste asks about them, and then tries again.

```stet
import scope/branches { Choice, Copied, Node, Policy, Reference, Tree }

type Document = Tree<Int, Policy, Text>

pub fn name_of(value: Text) -> Text? {
  if value.cut(':') is (name, some(_)) { name } else { none }
}

// Drops the ending that renaming adds, so "Heading 1 (2)" gives "Heading 1".
fn stem_of(name: Str) -> Str {
  (stem, some(last)) = name.cut_last(' ') else return name
  number = last.strip_prefix("(")?.strip_suffix(")")?.to_u64()
  if number is none { name } else { stem }
}

// Turns "Heading: bold" into "Heading (2): bold", and that into "Heading (3): bold".
pub fn numbered(value: Text, number: Int) -> Text {
  (name, some(rest)) = value.cut(':') else return value
  "{stem_of(name)} ({number}):{rest}"
}

// The comparison ignores just that ending. Otherwise each paste would add another style.
pub fn unnumbered(value: Text) -> Text {
  (name, some(rest)) = value.cut(':') else return value
  "{stem_of(name)}:{rest}"
}

fn paste(
  source: Document,
  into: Document,
  answers: Map<Text, Choice>,
) -> Copied<Int, Policy, Text> {
  var last_id = 99
  branches.duplicate_named(
    source,
    [2],
    into,
    :last_in(none),
    none,
    kind => kind,
    () => {
      last_id += 1
      last_id
    },
    unnumbered,
    name_of,
    name => answers.get(name) else :ask,
    numbered,
  )
}

fn main() {
  article = Document.of([
    Node { id: 1, value: "Heading: bold" },
    Node { id: 2, value: "text", references: [Reference { kind: :bring, target: 1 }] },
  ])
  letter = Document.of([Node { id: 10, value: "Heading: light" }])

  first = paste(article, letter, Map()) catch :names_taken(ids) {
    // An editor would ask its user about these names, all in one dialog.
    names = ids.filter_map(id => name_of(article.by_id[id].value))
    paste(article, letter, Map.of(names, name => (copy name, Choice.keep_both)))
  }

  Console.print(first.tree.by_id[first.new_ids[1]].value)  // Heading (2): bold

  // This one reuses "Heading (2)", so there's nothing to ask.
  second = paste(article, first.tree, Map())
  Console.print("{second.new_ids[1] == first.new_ids[1]}")  // true
}
```

`duplicate_named` takes `duplicate_by`'s arguments, with these before the optional `keep_ids`. If nothing has a name, the two give the same answers.

| Argument | What it does |
|-|-|
| `name_of` | It returns a value's name, which can be of any type that a Map's key can, or `none`. |
| `choice` | It returns `:use_theirs`, `:keep_both` or `:ask` for a name. It may be called for any name in the source. |
| `rename` | It returns a value with another name, given a number. |

A *named definition* is a node with a name and no named ancestor. Its *namesake* is the destination's named definition with that name: the one with the same identifier, or else the first in document order.

**Adopting.** With `:use_theirs`, a named definition that has a namesake is *adopted* if a copied or reused node would bring it, or an unselected part of it. The two needn't be equal. It isn't copied, it brings nothing, and its own references aren't reported. A reference that's kept or cleared adopts nothing by itself, and a definition that's selected, or inside a larger one that's brought, is never adopted.
- The root's *counterpart* is the namesake. A node's nth child with some name, or with none, pairs with its counterpart's nth such child. The table gives each counterpart, except that a selected part is still copied, and the table gives its copy.
- A copy's reference of any kind to an unselected node of an adopted definition points at its counterpart. If there's none, it's emptied and reported.
- A definition with such a reference only equals a branch whose reference names that very counterpart, or is empty if there's none.

**Renaming.** Whatever isn't adopted is reused or copied as usual. A copy *clashes* if it would be a named definition in the new tree, and its name belongs to an earlier such copy, or to a named definition of the destination. Copies are taken in the source's order, with the selection before the definitions, whether or not they keep their identifiers.
- If any that clash have the choice `:ask`, the call fails with `:names_taken`, which lists their old identifiers.
- Otherwise each is renamed, whatever its choice. Its original value is tried with 2, 3 and so on, until no other named definition of the new tree has the name. If that gives no name, or the same one twice, the call fails with `:cannot_rename`.

These two refusals come in that order, after that of a split definition, and before any identifier is drawn.

## Keeping identifiers
If you store comments or bookmarks by identifier, end any of the three calls with `keep_ids: true`. Then you only have to rewrite those whose entries in the table differ.

```stet
import scope/branches { Node, Policy, Tree }

type Document = Tree<Int, Policy, Text>

fn main() {
  flyer = Document.of([Node { id: 3, value: "star" }, Node { id: 4, parent: 3, value: "arrow" }])
  album = Document.of([Node { id: 3, value: "photo" }])

  var last_id = 99
  copied = branches.duplicate(
    flyer, [3], album, :last_in(none), none, kind => kind,
    () => {
      last_id += 1
      last_id
    },
    keep_ids: true,
  )

  Console.print("{copied.new_ids[3]} holds {copied.new_ids[4]}")  // 100 holds 4
}
```

- A copy has its original's identifier, unless a node of the destination has it, **or a dangling reference there names it.** That reference would otherwise start to point at the copy. Each node is decided by itself, whether it's selected or brought, renamed or not.
- The other copies take theirs from the supply, in the usual order, and an offer of an identifier that any copy keeps is passed over. If there are no others, the supply isn't called.
- A copy that keeps its identifier maps to itself in the table, and isn't in `reused` or `adopted`.

It makes no difference to what's copied, reused, adopted, renamed or reported, or to where each copy goes.

## Limits
### Copies that are refused
- **A definition can't be copied along with a selected branch inside it,** such as one part of a symbol that a selected shape uses, since the table can't give a node two identifiers. That fails with `:splits_definition(definition, branch)`, which names the first such branch in the source's order, and the outermost definition that holds it. To get round it, copy the part separately, or `:keep` that kind of reference. The call succeeds if the definition is reused, or if all of it is selected.
- **A supply must never repeat.** An identifier that's offered twice in a call fails it with `:repeated_id`. So a random supply needs wide identifiers, such as 128 bits. With 32, most pastes of 100,000 nodes are refused.

### Answers that may surprise you
- **Cutting a node and pasting it back doesn't mend the references to it,** even with `keep_ids`. They still name its old identifier, so the copy takes another from the supply, and they're reported as `:already_missing`. To mend them, rewrite them from the table.
- **Between unrelated documents, a reference can land on whatever has its identifier, and that isn't reported.** An identifier is taken to mean the same thing in both trees. That goes for a kept reference, and for one to bring whose target the source lacks. Even one that would be cleared matches a reference to the same identifier, in a branch that's then reused. Identifiers that are unique across documents avoid all three.
- **Reuse can merge or separate shared definitions,** since each chooses its equal for itself. Two equal counters may both reuse the destination's one. And a shape and its gradient that shared one color may end up on two equal colors, so that editing one misses the other. Neither is reported.
- **A part of something else is reused if there's no better equal.** It then changes or goes with the thing that holds it.
- **An earlier paste's shape can be reused as a definition.** If shapes and definitions go to the same parent, the shape is a direct child of it too, so it's chosen before an equal definition that comes after it.
- **Adoption pairs unnamed parts by their positions alone.** If your palette has red and gold, and theirs has black, red and gold, a reference to your gold lands on their red.
- **Definitions with one name adopt one namesake,** even if they differ from each other. They only get different ones if the destination has several with that name, and with their identifiers.
- **The example of names can't tell who gave a name its ending.** If a user ends a name with a space and a number in round brackets, it's taken as a renamed one. So "Heading (2): bold" reuses "Heading (5): bold" or "Heading: bold" without asking, and is renamed to "Heading (3)" if it clashes.

### Time and memory
A call reads the whole of both trees, and nothing recurses, so depth doesn't matter. Copying 200,000 nodes takes 0.3 to 0.8 s, and a million up to 4 s and 1 GB. Adopting or renaming a million definitions takes 2 to 4 s.

**Matching can take quadratic time and memory,** if thousands of definitions have the same values and nearly match thousands of branches. So copy from untrusted documents inside `tasks.isolated`, with limits. These cases are known, and are accepted as limits:
- The destination keeps some of the references that would be cleared, and has others empty. The worst that we found is a chain of 4,000 whose end names the middle of a like chain there, which takes 6 s and 1.5 GB.
- Some definitions refer to themselves, and others to one another. That includes a chain of identical definitions whose first refers to itself, where a second paste of 4,000 takes 5 s.
- The same reference leads to a whole definition in some of them, and to an identical part of another, or an identical node of the destination, in the rest.
- They refer into one definition, whose inner branches are identical to a smaller definition that's referred into as well. It isn't enough that its own root looks like its inner nodes.

In those cases, an equal early in the document doesn't save the time, since each direct child of `definitions_in` that nearly matches has to be refused first. Identical definitions share that work, but those that differ in references that would be cleared don't. With 4,096 of those, and as many top-level near misses after a nested equal, a paste takes 1 s.

**Renaming takes quadratic time if it tries the same names for many copies,** since each starts again from 2. So 10,000 of them call `rename` 50 million times. That happens if they have one name, or if your renaming replaces the part in which they differ, as the example's does for "Layer (2)", "Layer (3)" and so on.

## What's proved
These hold for all three calls, whatever the trees are.
- The result is a tree, in which no two nodes have the same identifier.
- Each selected node is copied once, with all its descendants. A definition arrives at most once and whole, and only if the selection leads to it.
- A reference between two copied nodes points at the copy.
- Nothing at the destination is lost or changed, and none of its references starts to point at a new node.
- A definition is only reused if it's equal.
- Every reference that's left without a target is reported.
- After `duplicate_named`, no new named definition shares its name with another.
- Every call ends, and none panics, as long as your own functions return, memory lasts and std works as it says.

## What's only tested
Code that never reused or adopted anything would pass the proofs. These rules are tested by examples, and against a plain model on thousands of small random cases.
- A definition *is* reused if it has an equal, and the right equal is chosen. One that leads back to the selection is copied, and a reference that leaves one has to leave its equal too.
- The right definitions are adopted, whole, with the right namesakes and counterparts. Only the copies that clash are renamed or refused, and each gets the right number.
- New siblings are in the right order, and in the right place among the old ones.
- Each copy draws the right identifier. No more are drawn than the copies need, and so many are enough, even if that's none.
- Each loose reference has the right reason, and is listed once, with a target that it lost.
- Refusals come in the right order, before any identifier is drawn. A split names the first branch at fault, and never a definition that can be reused. `:cannot_rename` is only for a faulty renaming.
- `keep_ids` changes only identifiers, and `duplicate_named` answers as the other calls do if nothing has a name.

The order of siblings in `Tree.of`, and the order of `nodes()`, are tested on every list of up to four nodes with four identifiers. All three examples above are run by test/readme.sh, and the example of names is also tested on pairs of awkward names.

Nothing is proved about time or memory. tests/growth.tests and tests/repeats.tests limit the work for drawn patterns of similar definitions. test/large.stet and test/named.stet limit time and memory for trees of 200,000 nodes, and test/identical.stet does so for 40,000 identical definitions.

## The fine points of the proofs
The exact terms are in promises.stet, and those of equality are in equality.stet.

**Trees.** Each node is among its parent's children once and among no others, and its ancestors lead to the top level. `nodes()` lists each node once. `Tree.of` keeps just the nodes that it's given, or fails with a fault that the list really has.

**Copies.** All that a copied or reused node holds or brings is copied, reused or adopted, and nothing arrives that only an adopted definition needed. Each new node is the copy of exactly one node, under the right parent. It has its original's value unless it's renamed, and its references follow the table and the policy. A kept one never lands on a new node. The destination's nodes keep their order.

**Reuse.** What's reused was at the destination, and is equal even after the copy, however far you follow children and references. A definition is reused whole, apart from any selected branch in it, and the table and its inner references give the same parts of the equal. One definition may be compared in place of others that are just like it. That they are is checked on every call, and the proofs rest on that check.

**The report.** It has each reference that names no node, and each that a copied or reused node has lost. It never has one with a target, even an unrelated one.

**Names.** A renamed copy has what `rename` gave for some number from 2 up, and its choice wasn't `:ask`. An adopted node is in a named definition that has a namesake and the choice `:use_theirs`. It's neither copied nor reused, and its entry is a node of the destination with the same name, if any. The other two calls never adopt, rename or refuse a name.

**Identifiers.** With `keep_ids`, a copy keeps its identifier just if the destination neither has it nor names it. If a call succeeds and every copy does, the supply was never called.

**Refusals.** A call that needs a node which isn't there is refused. Any other refusal is for a split, a name or the supply. A split names a selected branch and the outermost definition that holds it. The nodes in `:names_taken` have the choice `:ask`, and the one in `:cannot_rename` has another. The supply really repeated itself or ran short, though the proof is generous there, and counts reused nodes as if they were copied.

**Your own types.** The proofs are for any policy, comparison, naming, choices and renaming, and any supply that's read from a list, with Int as the identifiers, kinds, values and names. The package is generic, so its guards stay in your build, and `stet add` counts them and its loops without looking at these proofs. To prove for your own types that it ends and can't panic, put `claim terminates` and `claim never panics` on the function that calls it. That takes a few minutes, and slow/importer.sh checks that it works. `must terminate` and `must not panic` still reject the package.
