# Reviews

## 2027-01-08, after `keep_ids`
I found no wrong answer, lost data or panic. I found two ways to make a paste take minutes.

**What I tried:**
- 20,000 new drawn cases against the plain model, each pasted a second time if it succeeded. They had up to 17 nodes, up to four altered or nested versions at the destination, names and `keep_ids`.
- 4,000 successful pastes with optional types for identifiers, kinds, values and names, against the same pastes with plain types.
- As an importer: README.md's examples, empty trees, the extreme Ints as identifiers, cut and paste, and pasting in two steps.
- test/large.stet with a million nodes. Most shapes took 3 to 6 s on a busy machine, and the worst took 10 s.
- Changing one argument of a large paste, and comparing the times.

### Bugs
README.md warns in general that matching can be quadratic, but NOTES.md only accepts the patterns that it lists, and these aren't among them. Neither has a reference that's cleared. In both, the place is last at the top level and definitions go to the top level, unless it says otherwise.

**1. Pasting into a node that many identical definitions bring takes quadratic time and memory.**
- *Input.* A document has 1 "theme" and 2 "group". For each i below n, it has a top-level node 10 + i "style", which brings 1, and a child of 2, 10 + n + i "shape", which brings 10 + i. The source is that document with two more nodes: 3 "gold", and a child of 2, 4 "star", which brings 3. Call `duplicate` on [2], into the document, with `definitions_in` 1.
- *Right answer.* The theme gains a child, so nothing is reused, and 2n + 4 nodes are added. It should take well under a second, since README.md gives that for 200,000 nodes. With `definitions_in` none and n = 10,000, it takes 35 ms and 20 MB.
- *What it did.* It added that many nodes, but n = 2,000 took 1.6 s and 400 MB, n = 4,000 took 8 s and 1.6 GB, and **n = 10,000 took 59 s and 10 GB.** So a document of 20,000 nodes can exhaust an editor's memory.
- *The place does it too.* Copying [2] from the document into itself, at `:last_in(1)`, took 10 s and 1.6 GB for n = 4,000.
- *So does a refusal, in time alone.* A document has 50,000 nodes "row", each with one child "cell" that brings its row. Copying all the cells into the same document with `:after_originals` took 162 s to fail with `:splits_definition`. At `:last_in(none)`, it succeeds in 0.25 s.

**2. Selecting a part of a definition that many identical definitions refer to takes quadratic time.**
- *Input.* A document has 1 "symbol", with the child 3 "anchor", and 2 "group", which brings 1. For each i below n, it has a top-level node 10 + i "rule", with a kept reference to 3, and a child of 2, 10 + n + i "field", which brings 10 + i. Call `duplicate` on [2, 3], into the same document.
- *Right answer.* The symbol is reused, and the rules are copied since they lead to the selection, so 2n + 2 nodes are added. It should take under a second. Selecting just [2] takes 0.16 s for n = 40,000.
- *What it did.* It added that many nodes, but n = 4,000 took 2 s, and **n = 40,000 took over 4 minutes.**

### For the owner to decide
These follow README.md or NOTES.md, but could hurt a user. I ran each one.

1. **Should cutting and pasting back keep an identifier?** The source has 1 "section" and 2 "link", with a kept reference to 1. Copy [1] with `keep_ids` into a tree that has only 2. The section becomes 100 and the link stays broken, and with an empty supply the call fails with `:out_of_ids`. The ticket says that the section keeps 1, and NOTES.md asks about this. It also makes order matter between documents: pasting the section and then the link joins them, but pasting the link first doesn't.
2. **Should a reference that lands on an unrelated node be reported?** Copy that link into a tree with only 1 "photo". It points at the photo, and nothing is loose. NOTES.md says to clear or bring such a kind instead, but neither is always safe:
   - A reference that's brought, and whose target the source lacks, lands on the photo in the same way.
   - A definition "rule", with a reference to 1 "title" that would be cleared, reuses a "rule" whose reference names 1 "photo". No loss is reported.
3. **Is renaming's limit meant to cover different names too?** README.md gives it for many copies with one name. But take "Layer 1" to "Layer 10000", and a renaming that replaces the number. Duplicating them in their own document takes 17 s, against 31 ms if it appends the number.
4. **Should README.md's example ignore every number at the end of a name?** With its comparison, text that brings "Heading 1: bold" reuses the destination's "Heading 2: bold", without asking, even under `:ask`. An editor that copies the example would change a heading's level.
5. **May reuse change which definitions are shared?** Two separate "counter" definitions both reuse the destination's one. And a shape and its gradient that shared one "gold" can end up on two, so that editing the color changes only one of them. Neither is in `loose`, and only NOTES.md mentions them.
