# Notes

## Open questions
- SPEC.md gives no file format, so README.md defines one. Do hotels have files already that it should read?
- Should a requested night that no line covers get a new line? Today the change is refused, so that a wrong year or a closed season isn't put on sale.
- Should a requested price below the room's own floor be raised to the floor? Today the whole change is refused.
- Should a contracted line beat a later ordinary one? Today later lines always win, so such a night isn't contracted, and can be changed.
- A linked rate that's already below its floor goes up to the floor when its base moves, even if the base goes down. Should it stay where it was? So does a link that came out negative, which puts a night that had no price on sale.
- Should a hand-written exception, such as `150 instead of double -20`, survive a move of its base? Today it's worked out again like the program's own, so taking double from 100 to 99 takes it to 79.
- Should a change also tidy the lines that it didn't edit? Today two of those are never joined, even if the change removed the line that kept them apart. One that already had no effect stays, and so does a contract under an ordinary line.

## Rules that must always hold
1. Every night that I didn't ask about keeps exactly the same price, in every room.
2. A contracted rate never moves, even if it's relative to a room that does.
3. No rate that changes ends up below its room's floor.
4. Every night that I asked about gets the price that I asked for, unless it's contracted, and the rooms priced from it follow along.
5. Lines with different comments or minimum stays are never joined: every night keeps its own.
6. My file is changed completely or not at all, and the lines that the change doesn't need stay as I typed them.

## Other rules
- Contracted nights in a request are skipped and listed. A request that has only those, or no nights at all, is refused.
- Changing a linked room's own price gives it a fixed price on those nights, so it stops following its base there. A night that already has the requested price is left as it's written.
- A percentage is rounded to the cent, and half a cent goes up. Amounts are below 100 billion, and percentages go from -100 to +9000.
- A link gives no price if its base has none, or if the result is negative or too large. `show` prints `-` for that. A change is refused if it would move such a price by an offset, or move the base of a contracted one.
- A comment on a line of its own counts as a comment on the lines below it, so lines on either side of it are never joined.
- A line that repeats the price beneath it is kept if its comment or minimum stay differs.
- A line that the change leaves with no effect is removed, even if it covers no requested night. But one that the change didn't edit stays if it had no effect before, or if it's contracted and an ordinary line overrides some of its nights.
- Two lines are neighbors if one line, over the dates of both and with the days of either or both, has just their nights. They're only joined if both have an effect and the change edited one of them. The joined line takes the place of one of them. They stay apart if both places would change some night's rate.
- A row of the summary gives the first and last of its nights, which needn't be consecutive.
