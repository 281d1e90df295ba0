# Notes

## Open questions about the spec
- **Which of several matching rules wins?** The spec only says "ordered". Here the first one does.
- **When do two rows "agree"?** Here, when moving an input from one to the other never changes its outcome. So rows that get the same outcomes from different rules merge, and two rows that both read "mixed" stay apart if they're mixed in different ways.
- **What is a cell where some inputs get one outcome and the rest get none?** Here it's mixed. Empty means that no input gets an outcome.
- **When are two outcomes the same, if one holds a NaN?** Here, when they're `==` or come from one rule. So NaNs from two rules make a cell mixed and keep rows apart, and painting NaN over NaN counts as a change. Code can only compare a caller's outcomes by `==`, and taking all that hold a NaN for one would show one carrier's quote for another's. 0.0 and -0.0 are the same.
- **May outcomes be equal within a tolerance?** Here they aren't supported. If 1.0 equals 1.5, and 1.5 equals 2.0, their rows merge into one that reads "mixed", and the importer's release may not be proved. The alternative is for callers to pass a key to compare by, such as the rounded price.
- **Should a search give up?** Here it never does, so hundreds of rules that overlap on many hidden fields can take many seconds. The alternative is a limit, with a fourth kind of cell for "unknown".
- **What is a "newly dead" rule?** Here, one that decided some input before the edit and decides none after it. A rule that was dead already stays, and so does one that only repeats what a later rule would say.

## Rules that must always hold
1. A cell shows an outcome only if every input that it stands for gets that outcome. It's empty only if none gets any, and otherwise it's mixed.
2. A cell names exactly the rules that decide its inputs.
3. Painting gives the painted cells' inputs the new outcome, and changes no other input's outcome, even one that isn't on the grid.
4. Painting removes the rules that it leaves with nothing to decide. My other rules stay as I wrote them, in their order.
5. Every input that has the fixed values is in exactly one cell.
6. Neighbors under one heading are apart exactly when they disagree, or I asked to keep them apart.
7. A cell's headings and the fixed conditions tell me exactly which inputs it stands for. A heading only says "any" for all of its field's values.
8. A valid rule list, input, layout or block is never refused.
9. A program that imports the package can be released.

## Other rules that a user would notice
- An inner field is cut afresh under each outer heading, and reads "any" where it doesn't matter, unless a fixed condition narrows it.
- Choices keep the order that their field gives them, and only neighbors in that order merge.
- A label quotes a choice, as JSON would, if it could be misread: "any", "nothing", one that starts with "any but", a blank one, or one with a comma, a quote, a control character or odd spacing.
- A field may be fixed and also go across or down, which narrows its headings. It may not go across or down twice.
- Fixed conditions that no input meets are refused. A rule that no input meets is accepted, and so is a condition that goes past its field's range, but a range that ends before it starts is refused.
- An input needs a value in range for every field, and its other entries are ignored.
- A painted block becomes one rule, or several if it takes only part of an outer heading. Any of those that would change no outcome is left out.
- Painting always gives an outcome, so it can't make a cell empty. To have a "no rate" that can be painted, make it a case of the outcome's type.
- A painted rule names only the fields that it limits, with ranges that stop at the field's own ends.
