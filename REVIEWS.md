# Reviews

## 2027-01-08, at 0e28666
I found no wrong outcome, lost rule or panic. Both bugs are about time.

**What I tried,** through callers that aren't committed:
- 100,000 random runs of up to six edits, with Int's extremes, empty and contradictory conditions, and odd names. Every list came back from JSON, 392,132 one-cell surcharges came off without a trace, and no repeated adjustment added a copy.
- Releases of README's example, and of programs with ten other types of outcome, such as an optional, a Decimal, a Map, a recursive variant and a record with its own `equals`. All passed.
- 90 tables of 50 by 50, in different wordings, orders and prices. Each gave its list back after a surcharge.
- Up to 200,000 postcodes in six layouts, sessions of up to 100 edits, a list with no fields, and charts of odd text.

### Bugs
**1. Nesting a field under one with many choices takes minutes.**
- Input: "to" has 200,000 choices, and "kg" is 1 to 5. Zone 0 has the choices at even positions, and zone 1 has the rest. There are ten rules: for each zone z, and k from 1 to 5, `[one_of("to", zone z), at_most("kg", k)]` gives 100 z + k. Call `list.grid(Layout { down: ["to", "kg"] })`.
- Right answer: a grid in a second or two. `down: ["kg", "to"]` makes as many rows in 1.4 s, and `down: ["to"], across: ["kg"]` takes 0.3 s. README offers 200,000 choices, and these are the zones of tests/sizes.tests.
- It took 140 s, before any cell was read. With only two weights it took 49 s, against 0.5 s the other way around, and 12 s for 100,000 choices.

**2. Taking a surcharge off a table of tiers can take many times as long as showing it.**
- Input: "a" and "b" are 0 to n, and "c" is r, s or t. For a and then b from 0 to n - 1, the rule "cell a b", `[at_most("a", a), at_most("b", b)]`, gives 10 * ((a + b) % 3). With a down, b across and c fixed at r, add 1 to the whole grid. Move the copies to the front, in their order, as bench/main.stet does. Then take 1 off the whole grid.
- Right answer: about as long as `grid` and `cells()` take, as the ticket asks and README's "Speed" says.
- For n = 50 it took 1.5 s, and showing took 0.35 s. For n = 100 it took 94 s, and showing took 6 s. Prices that rise in bands, 10 * ((a + b) / 10), took 31 s against 7 s. The lists were right. With the copies left where adjusting put them, n = 100 takes 4 s.

### For the owner to decide
A is README's list of three rules.
1. **Should clearing be able to multiply the rules?** Take one rule with no conditions, and eight fields of ten values. Clear one pair of values at a time, on random pairs of fields. Ten clearings left 216 rules, twenty left 2,240 and thirty left 5,624, and a 7 by 6 grid then took 22 s. Painting the same cells left 31. On five fields, thirty small clearings took 41 rules to 2,757, and fifty small adjustments took them to 4,794. It follows the ticket, since no rule can say "no outcome", but README doesn't warn of it.
2. **Should a copy go when it's the original that changes to match it?** README says that it stays if surcharges are on at the same time. It also stays after just one: add 10 to A's row 1 to 10, and take it off EU, world and home in turn, with EU kept apart. That leaves "light (off)" 12 in front of "light" 12. Two surcharges needn't share a cell, either: put one on EU and one on world, take them off in that order, and "light (peak)" 12 stays.
3. **Should a rule that you wrote be dropped for its name?** With "Standard (EU)" 10 in front of "Standard" 12, raising EU by 2 removes the first, and with it the record that EU has its own rate. The ticket asks for this, and README and `removed` say so, but such names are common.
4. **Should a copy with a float's rounding error stay?** Adding 10 to a price of 0.1, and taking it off, leaves "light (peak)" at 0.09999999999999964. A NaN leaves its copy too. README names both.
5. **Should a piece list the choices that it keeps?** Clearing EU from a rule with no conditions leaves `one_of("zone", ["home", "world"])`. So a zone that's later added to the saved field would get no rate from it.

## 2027-01-08, at 80ade19
A second review of the same code, which looks where the first didn't. I too found no wrong outcome, lost rule or panic. The code hasn't changed, so the bugs and questions above are still open.

**What I tried,** through callers that aren't committed:
- 28,230 random blocks under up to five nested fields, of which 10,534 took several painted rules. Outcomes were optional, and the change turned none into a price and back. Painting, adjusting and clearing were right for all 243 inputs. Each adjustment came off without a trace on a grid with its sides swapped, and painting or clearing again changed nothing.
- Releases of a web page, a server and five commands, which all passed. The server kept its rules over a restart. Among the commands were a change that calls the package itself, three types of outcome in one program, `tasks.isolated` and `must only panic explicitly`. I ran the page's test, but not the built page.
- The time of each edit on 24 tables of 2,000 to 3,000 rules, with two to eleven fields, and on decision trees of up to 1,000 rules. None took 2 s. A rule for each of 40,000 postcodes took 22 s to show, and 10 s to paint one cell. README warns of that growth.
- Zones of postcodes that are hidden or fixed, choices with invisible characters, and saved rules that pass through another program.

### Bugs
**1. Zones of scattered postcodes make a small grid take most of a minute, and so does painting one cell.**
- Input: "to" has 200,000 choices, and "kg" is 1 to 50. Zone z, from 0 to 7, has the choices whose position % 8 is z. For each z, and then k from 1 to 50, `[one_of("to", zone z), at_most("kg", k)]` gives 100 z + k. Lay out these 400 rules with `Layout { down: ["kg"] }`, which makes 50 cells.
- Right answer: a few seconds at most. README offers 200,000 choices, and gives 0.2 s for 2,500 "up to" rules. Its only warning about hidden fields is for many of them, and this has one. If each zone is 25,000 neighbors instead, `cells()` takes 2 ms, and each edit 0.6 s.
- `cells()` took 44 s. Painting `one_cell(0, 0)` took 35 s, and so did clearing it. With 40,000 choices they took 7, 5 and 6 s. With one zone fixed, so that no cell is mixed, showing still took 11 s a zone. Unlike the first review's bug 1, nothing is nested, and `grid` itself takes 0.5 s.

**2. Fixing a field to some zones makes it 70 times slower to lay out than showing all of it.**
- Input: as in bug 1, but with three zones (position % 3), and "kg" from 1 to 5, so 15 rules. Use `Layout { down: ["to"], across: ["kg"], fixed: [one_of("to", zones 0 and 1)] }`.
- Right answer: no longer than without `fixed`, which makes 200,000 rows in 0.2 s. NOTES.md allows a field to be fixed and also go down.
- It took 15 s to make 133,334 rows, before any cell was read. Half as many choices took 4 s.

**3. Different choices can get headings that look the same.**
- Input: "plan" has the choices `"\u{feff}EU"`, `"EU"` and `"EU\u{200b}"`, and a rule for each gives 0, 1 and 2. Chart it with "plan" down. A byte order mark or a zero-width space is easily left in text from a CSV file or a web page.
- Right answer: three labels that can be told apart. NOTES.md says that headings tell exactly which inputs a cell stands for (rule 7), and that a choice is quoted if it could be misread, as with odd spacing. A choice with a no-break space is quoted.
- None was quoted, so the chart has three rows that all read EU, with three prices. A soft hyphen isn't quoted either. Nor is the choice "any but", though NOTES.md says that one that starts so is, but I saw no harm in that.

### For the owner to decide
1. **Should saved rules survive a trip through JavaScript or jq?** `at_most("kg", 10)` is saved in JSON with `"low":-9223372036854775808`, even if "kg" is 1 to 30. jq 1.6 rounds that to -9223372036854776000, as any reader that keeps numbers as doubles would. The list is then refused, with "rules[0].when[0].allowed.ranges[0].low: is out of range". `at_least`, and a field with no bounds, hold such numbers too. README says that you can save rules, and doesn't warn of this.
2. **Should withdrawing one postcode be able to use up the memory?** README gives 800 MB for 50 rules that never name any of 200,000 postcodes. With 400 "up to" weights, clearing one postcode took 7.6 s and 6.3 GB. At that rate a 50 by 50 table would need 40 GB, which I didn't run.
3. **Should painting do nothing when an outcome's own `equals` ignores what changed?** With an `equals` that only compares prices, painting price 5 with the note "new" over price 5 with the note "old" leaves "old". README says so, and `added` is 0, but nothing fails.
