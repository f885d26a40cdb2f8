# Reviews

The bugs below have been fixed, and the owner has settled the questions. README.md gives the limits that remain.

## 2027-01-08, after `keep_ids`
I found no wrong answer, lost data or panic. I found two ways to make a paste take minutes.

**What I tried:**
- 20,000 new drawn cases against the plain model, each pasted a second time if it succeeded. They had up to 17 nodes, up to four altered or nested versions at the destination, names and `keep_ids`.
- 4,000 successful pastes with optional types for identifiers, kinds, values and names, against the same pastes with plain types.
- As an importer: README.md's examples, empty trees, the extreme Ints as identifiers, cut and paste, and pasting in two steps.
- test/large.stet with a million nodes. Most shapes took 3 to 6 s on a busy machine, and the worst took 10 s.
- Changing one argument of a large paste, and comparing the times.

### Bugs
README.md warns in general that matching can be quadratic, but NOTES.md only accepts the patterns that it lists, and these aren't among them. Neither has a reference that's cleared. In both, the place is last at the top level and definitions go to the top level, unless it says otherwise.

**1. Pasting into a node that many identical definitions bring takes quadratic time and memory.**
- *Input.* A document has 1 "theme" and 2 "group". For each i below n, it has a top-level node 10 + i "style", which brings 1, and a child of 2, 10 + n + i "shape", which brings 10 + i. The source is that document with two more nodes: 3 "gold", and a child of 2, 4 "star", which brings 3. Call `duplicate` on [2], into the document, with `definitions_in` 1.
- *Right answer.* The theme gains a child, so nothing is reused, and 2n + 4 nodes are added. It should take well under a second, since README.md gives that for 200,000 nodes. With `definitions_in` none and n = 10,000, it takes 35 ms and 20 MB.
- *What it did.* It added that many nodes, but n = 2,000 took 1.6 s and 400 MB, n = 4,000 took 8 s and 1.6 GB, and **n = 10,000 took 59 s and 10 GB.** So a document of 20,000 nodes can exhaust an editor's memory.
- *The place does it too.* Copying [2] from the document into itself, at `:last_in(1)`, took 10 s and 1.6 GB for n = 4,000.
- *So does a refusal, in time alone.* A document has 50,000 nodes "row", each with one child "cell" that brings its row. Copying all the cells into the same document with `:after_originals` took 162 s to fail with `:splits_definition`. At `:last_in(none)`, it succeeds in 0.25 s.

**2. Selecting a part of a definition that many identical definitions refer to takes quadratic time.**
- *Input.* A document has 1 "symbol", with the child 3 "anchor", and 2 "group", which brings 1. For each i below n, it has a top-level node 10 + i "rule", with a kept reference to 3, and a child of 2, 10 + n + i "field", which brings 10 + i. Call `duplicate` on [2, 3], into the same document.
- *Right answer.* The symbol is reused, and the rules are copied since they lead to the selection, so 2n + 2 nodes are added. It should take under a second. Selecting just [2] takes 0.16 s for n = 40,000.
- *What it did.* It added that many nodes, but n = 4,000 took 2 s, and **n = 40,000 took over 4 minutes.**

### For the owner to decide
These follow README.md or NOTES.md, but could hurt a user. I ran each one.

1. **Should cutting and pasting back keep an identifier?** The source has 1 "section" and 2 "link", with a kept reference to 1. Copy [1] with `keep_ids` into a tree that has only 2. The section becomes 100 and the link stays broken, and with an empty supply the call fails with `:out_of_ids`. The ticket says that the section keeps 1, and NOTES.md asks about this. It also makes order matter between documents: pasting the section and then the link joins them, but pasting the link first doesn't.
2. **Should a reference that lands on an unrelated node be reported?** Copy that link into a tree with only 1 "photo". It points at the photo, and nothing is loose. NOTES.md says to clear or bring such a kind instead, but neither is always safe:
   - A reference that's brought, and whose target the source lacks, lands on the photo in the same way.
   - A definition "rule", with a reference to 1 "title" that would be cleared, reuses a "rule" whose reference names 1 "photo". No loss is reported.
3. **Is renaming's limit meant to cover different names too?** README.md gives it for many copies with one name. But take "Layer 1" to "Layer 10000", and a renaming that replaces the number. Duplicating them in their own document takes 17 s, against 31 ms if it appends the number.
4. **Should README.md's example ignore every number at the end of a name?** With its comparison, text that brings "Heading 1: bold" reuses the destination's "Heading 2: bold", without asking, even under `:ask`. An editor that copies the example would change a heading's level.
5. **May reuse change which definitions are shared?** Two separate "counter" definitions both reuse the destination's one. And a shape and its gradient that shared one "gold" can end up on two, so that editing the color changes only one of them. Neither is in `loose`, and only NOTES.md mentions them.

## 2027-01-08, a second look
I found no wrong answer from the package, lost data or panic. I found two more ways to make a paste take a minute and gigabytes, and a fault in README.md's example of names. The code hasn't changed since the review above, and I didn't repeat its cases.

**What I tried:**
- Timing drawn documents of thousands of repeated definitions, and shrinking the slow ones. Unlike those in tests/growth.tests, their definitions had parts, and one repeat could differ from the rest.
- 6,000 small documents of such patterns against the plain model, with up to 29 nodes, nesting, names and `keep_ids`. Each was pasted a second time if it succeeded.
- As an importer: pasting three times with `:use_theirs`, `:keep_both` and `:ask`, names that end in a number, one variable as the source, destination and result, a random supply, values of 2 MB, and identifiers that differ only in their high bits.

### Bugs
NOTES.md only accepts the quadratic patterns that README.md lists. The nearest is its third, where a reference leads to a whole definition or to a part that's identical to it. In bug 1 the two are nothing alike, and in bug 2 every rule's reference leads to a part. Both call `duplicate`, with the place last at the top level and definitions at the top level. Nothing is cleared, and each call added and reused as many nodes as it should.

**1. Identical definitions that refer to parts take quadratic time and memory, if just one refers to something whole.**
- *Input.* The source has 1 "start" and 2 "result". For each i below n, it has a top-level node 10 + 2i "step", with the child 11 + 2i "output". Node 2 brings every step. Each step brings the output of the one before, and the first brings 1. Copy [2] into an empty tree, with a supply from 1,000,001, and then copy [2] into that result.
- *Right answer.* The second paste reuses everything and adds one node. It should take well under a second, since README.md gives that for 200,000 nodes. If the first step has no reference, n = 10,000 takes 32 ms and 25 MB.
- *What it did.* The second paste took 2 s and 380 MB for n = 2,000, 8 s and 1.5 GB for n = 4,000, and **56 s and 9.6 GB for n = 10,000.**
- *One call in its own document does it too.* For n = 8,000, copying [1, 2] from the source into itself took **69 s and 12 GB,** against 52 ms for just [2].
- *It needs no chain.* The source has 2 "group", which brings 1 "table". That brings 3 "formula", which brings 1. For each i below n, it has a child of 1, 10 + i "cell", a top-level node 10 + n + i "formula", which brings that cell, and a child of 2, 10 + 2n + i "field", which brings that formula. A second paste of [2] took 59 s and 8.8 GB for n = 12,000, against 92 ms if node 3 is "total".

**2. References into a definition take quadratic time and memory, if its root looks like its inner nodes.**
- *Input.* For each k from 1 to 2n - 1, node 10 + k is a child of 10 + k / 2, rounded down, except that 11 is at the top level. It's "split" if k is below n, and otherwise "pane". Node 2 "group" brings 11. For each i below n, a top-level node 10 + 2n + i "rule" has a kept reference to the pane 10 + n + i, and a child of 2, 10 + 3n + i "field", brings that rule. Paste [2] twice, as in bug 1.
- *Right answer.* The second paste reuses the splits, panes and rules, and adds n + 1 nodes. It should take under a second. If node 11 is "layout" instead, n = 16,384 takes 0.2 s and 75 MB.
- *What it did.* The second paste took 3 s and 390 MB for n = 4,096, and **51 s and 6 GB for n = 16,384.**

**3. README.md's example adds another style on every paste, if the style's name ends in a number.**
- *Input.* Run the example under "Named definitions", with "Heading 1: bold" in the article and "Heading 1: light" in the letter.
- *Right answer.* The second paste reuses the style that the first one renamed, and asks nothing. The example says that its comparison is there for that, and the ticket on names asked for one that does so. "Heading 1" is a very ordinary name for a style.
- *What it did.* The first paste added "Heading 1 2: bold", and the second failed with `:names_taken` for 1. Answering `:keep_both` each time added "Heading 1 3: bold", and then "Heading 1 4: bold". The package does as it's told here, but an editor that copies the example gets the fault. Question 4 above is the opposite case, where the example reuses too much.

### For the owner to decide
These follow README.md or NOTES.md, but could hurt a user. I ran each one, and they're numbered on from those above.

6. **Should a definition reuse a part of something else, even if a whole equal is there?** The source has 1 "gold", and 2 "star", which brings 1 and has its own child 3 "gold". Paste [2] twice into an empty tree. The second star points at the first star's child, and not at the definition that the first paste brought. So deleting the first star breaks the second. Likewise, text that brings "Ink: black" reuses the "Ink: black" inside the destination's "Button: round", and isn't asked about its top-level "Ink: blue".
7. **Should an unnamed part pair by its position, even if its equal is beside it?** A star brings "gold", from a "Palette: warm" that has "red" and "gold". The destination's "Palette: warm" has "black", "red" and "gold". With `:use_theirs`, the star points at "red", and nothing is loose.
8. **Should a second paste with `:use_theirs` be worse than the first?** In both of these, the first paste is into an empty tree, and the second is into its result.
   - Text brings "Ink: black" and "Ink: red". The first paste renames one to "Ink 2: red". The second points both references at the black, and nothing is loose.
   - A caption brings "Chart: bar", and has a kept reference to the "data" that the chart brings. The first paste points it at the data's copy. The second leaves it `:missing`, though the adopted chart points at that copy.
9. **Is README.md's second quadratic pattern meant to cover one definition that refers to itself?** Take a chain of 10,000 "style" nodes, in which each brings the one before, and the first brings itself. A second paste of text that brings the last takes 38 s and 9.6 GB, against 21 ms if the first brings nothing.
10. **Should a random supply be allowed to repeat itself now and then?** An identifier that the destination has is passed over, but one that the same call has drawn fails it with `:repeated_id`. With random 32-bit identifiers, 13 of 20 pastes of 100,000 nodes were refused.
