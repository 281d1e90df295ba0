# Notes

## Open questions about the spec
None.

## Rules that must always hold
1. A cell shows an outcome only if every input that it stands for gets that outcome. It's empty only if none gets any, and otherwise it's mixed. It names exactly the rules that decide its inputs.
2. Every input that has the fixed values is in exactly one cell, and the headings and the fixed conditions tell me which. A heading only says "any" for all of its field's values.
3. Neighbors under one heading are apart exactly when they disagree, or I asked to keep them apart.
4. Painting gives the block's inputs the new outcome, adjusting changes each of their outcomes exactly once, and clearing leaves them with none. Every other input fares as before, even one that isn't on the grid.
5. An edit leaves my rules in their order, and makes no rule that decides nothing. Its account is true: a rule that it keeps is just as I wrote it, and every old rule is accounted for.
6. Painting removes the rules that it leaves with nothing to decide, and keeps my others.
7. Adjusting only ever drops a copy whose outcome it changed, and an original with that new outcome stays in the list.
8. Where none of my rules is named like a copy, putting one surcharge on a block and then taking exactly that off the same inputs gives me back my list, just as I wrote it. The outcomes have to come back `==`, which a NaN never does.
9. Where my rule has no "one of" on a field, a piece or a copy that narrows it names at most half of its choices.
10. A label shows every invisible character of a choice, and still reads back as exactly its choices.
11. A saved list whose own numbers have at most 15 digits comes back equal through a tool that keeps numbers as doubles.
12. A valid rule list, input, layout or block is never refused.
13. A program that imports the package can be released.

## Other rules that a user would notice
- Valid fields have different names, and each has some values and repeats no choice.
- A valid condition names a field of its kind, and has no unknown choice or backward range. It may go past its field's range, and a rule that no input meets is accepted.
- A valid layout has valid conditions, and fields that exist. None goes across or down twice, and some input meets all of the fixed conditions.
- A valid block has a cell, and is wholly on the grid.
- A valid input has a possible value for each field. Its other entries are ignored.
- A row or a column has one heading for each of its side's fields, in the layout's order. Only neighbors merge, so a heading never skips a value that's on the grid.
- A field may be fixed and also go across or down, which narrows its headings.
- Keeping values apart does nothing if their field isn't across or down.
- An inner field is cut afresh under each outer heading.
- The choices that could be misread in a label are "any", "nothing", "any but", one whose first words are "any but", a blank one, and one with a comma, a quote or odd spacing.
- The invisible characters are those that Unicode calls default ignorable, control characters, and any white space but the plain space. A choice that holds one is quoted, with a JSON escape for each.
- An open end that was saved as Int's least or greatest number loads too.
- A painted rule is called "painted" unless it's given a name, and its ranges stop at the field's own ends.
- A copy or a piece is as wide as it can be, so those of one rule may overlap.
- In a copy or a piece, the conditions that stay come first, as they were written. One for each narrowed field follows, in the fields' order. Its choices are in the field's order, and its ranges stop at the field's own ends.
- An adjustment tries its change on the rules in the list's order.
- A copy is dropped even if its inputs then go to some other rule than its original, so long as that gives the same outcome.
- Copies are dropped from the last to the first, so one that goes never holds back an earlier one.
