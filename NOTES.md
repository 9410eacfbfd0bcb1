# Notes

## Rules that must always hold
1. Every night that I didn't ask about keeps its price, minimum stay, comment and contract, in every room.
2. No change takes a night from a contract, gives it one, or alters its price, link, minimum stay or comment, even if it's relative to a room that moves, and even beneath a blackout.
3. No rate that changes ends up below its room's floor.
4. Every night that I asked about gets the price or follows the link that I asked for, rounded if I asked for that, unless it's contracted, and the rooms priced from it follow along. `keep` changes no price in any room.
5. A night's minimum stay and comment change only where I asked, and then to exactly what I asked.
6. My file is changed completely or not at all, and the lines that the change doesn't need stay as I typed them.
7. Once every night of a festival has its old rate back, a season with weekday lines is one line again, with those lines, in whatever order I put them back. The limits are that pieces stay apart if they can't be told from seasons that I typed that way, that they may stay apart if seven or more nights lie between them, and that extra lines can remain when a changed price equals another line's.
8. No join changes any night's price, minimum stay, comment or contract, or puts a closed night on sale. So nights that differ in their minimum stay or comment are never joined.
9. With `--round`, every price that the change moves ends on a multiple of STEP, in every room.
10. `held at its floor` is said just where a night that isn't contracted has an exception at the floor, and its link comes to less, even a negative amount. It isn't said if the base has no price.

## Other rules
### Prices
- A night that already has the requested amount keeps its price as it's written.
- A percentage is rounded to the cent, and half a cent goes up. Amounts are below 100 billion, and percentages go from -100 to +9000.
- STEP is written like a price, with no sign and at most two decimal places.
- With `--round`, it's the rounded price that's compared with the floor, with the limit of 100 billion, and with the night's old price. So one that rounds back to the old price hasn't moved, and may stay below its floor.
- A link gives no price if its base has none, or if the result is negative or too large. `show` prints `-` for that. A change is refused if it would move such a price by an offset, or move the base of a contracted one that isn't blacked out. `keep` and `--followers` apply to such a night as to any other.

### Removing and joining lines
- A line that the change leaves with no effect is removed, even if it covers no requested night. A line has an effect if some night's price, link, minimum stay, comment or contract depends on it.
- A comment on a line of its own counts as a comment on the lines below it, so lines on either side of it are never joined.
- Two lines that agree and have an effect are joined in four ways. Only the first joins contracted lines.
  1. **Neighbors** are joined if the change edited either. Two lines are neighbors if one line, over the dates of both and with the days of either or both, has just their nights. This way comes first, so neighbors keep their DAYS, and a season typed as `sun-thu` and `fri,sat` comes back that way.
  2. **Pieces of a season** become one line without DAYS. At least one must have no DAYS, fewer than seven nights may lie between their dates, and every night that they leave out must take its rate from a later line that has DAYS.
  3. **Successive pieces of a weekday line, with the same DAYS,** are joined even when they're seven or more nights apart. Every night on those days between them must have their rate, from lines that are only in force on those days, or be overridden by a later line with DAYS that runs through the dates of both.
  4. **A line with DAYS and a piece that falls on its days** become one line with those DAYS. Fewer than seven nights may lie between their dates, and every night on those days that they leave out must take its rate from a later line that has DAYS.
- For pieces of a season, or a line with DAYS and its piece, a "later" line is below both. A line between them also counts if it's below the joined line and covers all of its days over their dates. So does a line anywhere that agrees with them and begins after their first date.
- A line with DAYS doesn't take in a weekday line that has other DAYS and goes on at both sides of it, whole or in pieces. So a festival's leftover `fri,sat 110` doesn't turn a `fri 110` line into `fri,sat`.
- In a join, `mon-sun` counts as having no DAYS.
- A joined line takes the upper line's place and spacing, or else the lower one's. The two stay apart if both places would change some night's rate or contract. But a later line that takes nights from the middle of another keeps its own place and spacing, where it can.
- Nights count as joined to a later line, and so leave no hole, if it ends up as one line with them, even if the request named all of its dates. A line within the requested dates doesn't count if it's repriced too or has other DAYS, so a festival still splits its season.

### How a line is written
- A new link, or a link's new minimum stay or comment, is written over its whole run of nights, and any exceptions override it. If all of a room's changed nights that aren't contracted are exceptions, a link that was there stays whole beneath them.
- A `--comment` that isn't UTF-8 is a mistake, since the file couldn't hold it exactly.
- An added `min 3` or `# comment` goes in its usual place after two spaces. A line whose minimum stay or comment changes is left with no spaces at its end.
- A comment keeps its column, where it can, when a minimum stay is added or removed. But it closes up if it was within two spaces of a removed one.

### The summary
- A row of the summary gives the first and last of its nights, which needn't be consecutive.
- A changed minimum stay is noted at the end of its row, as `min 1 -> 3` or `held at its floor, min 1 -> 3`, and a changed comment isn't noted. Nights with different notes get different rows.
- Each night that `--followers` reaches is listed, even if its price stays or it's contracted.
