# Reviews

## 2027-01-08, at 0e28666
I found no wrong outcome, lost rule or panic. Both bugs are about time.

**What I tried,** through callers that aren't committed:
- 100,000 random runs of up to six edits, with Int's extremes, empty and contradictory conditions, and odd names. Every list came back from JSON, 392,132 one-cell surcharges came off without a trace, and no repeated adjustment added a copy.
- Releases of README's example, and of programs with ten other types of outcome, such as an optional, a Decimal, a Map, a recursive variant and a record with its own `equals`. All passed.
- 90 tables of 50 by 50, in different wordings, orders and prices. Each gave its list back after a surcharge.
- Up to 200,000 postcodes in six layouts, sessions of up to 100 edits, a list with no fields, and charts of odd text.

### Bugs
**1. Nesting a field under one with many choices takes minutes.**
- Input: "to" has 200,000 choices, and "kg" is 1 to 5. Zone 0 has the choices at even positions, and zone 1 has the rest. There are ten rules: for each zone z, and k from 1 to 5, `[one_of("to", zone z), at_most("kg", k)]` gives 100 z + k. Call `list.grid(Layout { down: ["to", "kg"] })`.
- Right answer: a grid in a second or two. `down: ["kg", "to"]` makes as many rows in 1.4 s, and `down: ["to"], across: ["kg"]` takes 0.3 s. README offers 200,000 choices, and these are the zones of tests/sizes.tests.
- It took 140 s, before any cell was read. With only two weights it took 49 s, against 0.5 s the other way around, and 12 s for 100,000 choices.

**2. Taking a surcharge off a table of tiers can take many times as long as showing it.**
- Input: "a" and "b" are 0 to n, and "c" is r, s or t. For a and then b from 0 to n - 1, the rule "cell a b", `[at_most("a", a), at_most("b", b)]`, gives 10 * ((a + b) % 3). With a down, b across and c fixed at r, add 1 to the whole grid. Move the copies to the front, in their order, as bench/main.stet does. Then take 1 off the whole grid.
- Right answer: about as long as `grid` and `cells()` take, as the ticket asks and README's "Speed" says.
- For n = 50 it took 1.5 s, and showing took 0.35 s. For n = 100 it took 94 s, and showing took 6 s. Prices that rise in bands, 10 * ((a + b) / 10), took 31 s against 7 s. The lists were right. With the copies left where adjusting put them, n = 100 takes 4 s.

### For the owner to decide
A is README's list of three rules.
1. **Should clearing be able to multiply the rules?** Take one rule with no conditions, and eight fields of ten values. Clear one pair of values at a time, on random pairs of fields. Ten clearings left 216 rules, twenty left 2,240 and thirty left 5,624, and a 7 by 6 grid then took 22 s. Painting the same cells left 31. On five fields, thirty small clearings took 41 rules to 2,757, and fifty small adjustments took them to 4,794. It follows the ticket, since no rule can say "no outcome", but README doesn't warn of it.
2. **Should a copy go when it's the original that changes to match it?** README says that it stays if surcharges are on at the same time. It also stays after just one: add 10 to A's row 1 to 10, and take it off EU, world and home in turn, with EU kept apart. That leaves "light (off)" 12 in front of "light" 12. Two surcharges needn't share a cell, either: put one on EU and one on world, take them off in that order, and "light (peak)" 12 stays.
3. **Should a rule that you wrote be dropped for its name?** With "Standard (EU)" 10 in front of "Standard" 12, raising EU by 2 removes the first, and with it the record that EU has its own rate. The ticket asks for this, and README and `removed` say so, but such names are common.
4. **Should a copy with a float's rounding error stay?** Adding 10 to a price of 0.1, and taking it off, leaves "light (peak)" at 0.09999999999999964. A NaN leaves its copy too. README names both.
5. **Should a piece list the choices that it keeps?** Clearing EU from a rule with no conditions leaves `one_of("zone", ["home", "world"])`. So a zone that's later added to the saved field would get no rate from it.
