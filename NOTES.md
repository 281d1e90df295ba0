# Notes

## Open questions about the spec
None.

## Rules that must always hold
1. A cell shows an outcome only if every input that it stands for gets that outcome. It's empty only if none gets any, and otherwise it's mixed.
2. A cell names exactly the rules that decide its inputs.
3. Painting gives the painted cells' inputs the new outcome, and changes no other input's outcome, even one that isn't on the grid.
4. Painting removes the rules that it leaves with nothing to decide. My other rules stay as I wrote them, in their order.
5. Every input that has the fixed values is in exactly one cell.
6. Neighbors under one heading are apart exactly when they disagree, or I asked to keep them apart.
7. A cell's headings and the fixed conditions tell me exactly which inputs it stands for. A heading only says "any" for all of its field's values.
8. A valid rule list, input, layout or block is never refused.
9. A program that imports the package can be released.
10. Adjusting changes each outcome in the block exactly once, and clearing leaves the block with none. Every other input fares as before, even one that isn't on the grid.
11. Adjusting and clearing leave my rules in their order, and neither makes a rule that decides nothing.
12. Their account is true: a rule that it calls kept is just as I wrote it, and every old rule is accounted for.
13. Adjusting only ever drops a copy whose outcome it changed, and an original with that new outcome stays in the list.
14. Where none of my rules is named like a copy, putting one surcharge on a block and then taking exactly that off the same inputs gives me back my list, just as I wrote it. The exception is an outcome that holds a NaN, whose copy stays, since `==` can't tell that it's the same as its original's.
15. A saved list whose own numbers have at most 15 digits comes back equal through a tool that keeps numbers as doubles.
16. A label shows every invisible character of a choice, and still reads back as exactly its choices.
17. Where my rule has no "one of" on a field, a piece or a copy that narrows it names at most half of its choices.

## Other rules that a user would notice
- Of several matching rules, the first one wins.
- Two rows agree when moving an input from one to the other never changes its outcome. So rows that get the same outcomes from different rules merge, and two rows that both read "mixed" stay apart if they're mixed in different ways.
- A cell where some inputs get one outcome and the rest get none is mixed.
- Two outcomes are the same when they're `==` or come from one rule. So NaNs from two rules make a cell mixed and keep rows apart, and painting or adjusting a NaN to NaN counts as a change. 0.0 and -0.0 are the same.
- Outcomes that are equal within a tolerance aren't supported.
- A search never gives up, so hundreds of rules that overlap on many hidden fields can take many seconds.
- A rule is "newly dead" if it decided some input before a painting and decides none after it. Painting keeps a rule that was dead already, and one that only repeats what a later rule would say.
- An inner field is cut afresh under each outer heading, and reads "any" where it doesn't matter, unless a fixed condition narrows it.
- Choices keep the order that their field gives them, and only neighbors in that order merge.
- A label quotes a choice, as JSON would, if it could be misread: "any", "nothing", "any but", one whose first words are "any but", a blank one, or one with a comma, a quote, an invisible character or odd spacing.
- A field may be fixed and also go across or down, which narrows its headings. It may not go across or down twice.
- Fixed conditions that no input meets are refused. A rule that no input meets is accepted, and so is a condition that goes past its field's range, but a range that ends before it starts is refused.
- An input needs a value in range for every field, and its other entries are ignored.
- A painted block becomes one rule, or several if it takes only part of an outer heading. Any of those that would change no outcome is left out.
- Painting always gives an outcome, so it can't make a cell empty. Clearing does that.
- A painted rule names only the fields that it limits, with ranges that stop at the field's own ends.
- A copy or a piece is as wide as it can be, so those of one rule may overlap. It narrows a field only if it would otherwise cross the block's edge.
- In a copy or a piece, the conditions that stay come first. Those of narrowed fields follow in the fields' order. Unless one is a "none of", it's worded as a painted rule's is.
- An adjustment tries its change once for each rule that decides some input of the block, in the list's order.
- A copy is dropped even if its inputs then go to some other rule than its original, so long as that gives the same outcome.
- Copies are dropped from the last to the first, so one that goes never holds back an earlier one.
- A copy that an adjustment adds doesn't count as an original until the next adjustment.
