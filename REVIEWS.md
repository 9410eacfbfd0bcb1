# Reviews

## 2027-01-08, after `--round`
I found three bugs, all in rejoining. Each leaves extra lines, but every night has the right rate. I found no wrong price, lost data or panic.

### What I tried
- About 200,000 drawn commands, compared with a separate model on the saved rates, the exit code, the summary's prices and counts, and `show`. They mixed links, floors, contracts, `--round`, `--min`, `--comment` and `--followers`, in files with tabs, mixed line ends, a byte order mark, and rooms named `min`, `contract` or `room`. All agreed.
- About 27,000 festivals that were called off, with several layouts of weekday lines and followers, and several ways and orders of putting nights back.
- Bad steps and options, 30 runs at once, symbolic and hard links, a pipe as FILE, a file cut short, one replaced during a run, and a killed run.
- Ten years of 20 rooms, rounded again and again, up to 57,000 lines. No run took over 6 s.

### Bugs
In each, `S` stands for `2027-06-01..2027-08-31`, the file begins with `room double floor 50`, and each change follows `ratepatch set rates.txt double`. The right answer is the lines that the file began with, by rule 7 in NOTES.md: every night has its old rate back.

**1. The owner's own season stays in pieces after a `+20` festival in the middle of it.** The file is `S 100` and `S fri,sat 120`. Run `+20 2027-07-08..2027-07-10`, `120 2027-07-09`, `100 2027-07-08` and `120 2027-07-10`. That leaves:

    2027-06-01..2027-07-08 100
    2027-06-01..2027-07-10 fri,sat 120
    2027-07-11..2027-08-31 100
    2027-07-11..2027-08-31 fri,sat 120

For `+20` festivals of one to five nights, put back night by night, 188 of the 1,071 orders leave pieces. With `180` as the festival's price, none does. These four lines do look like two typed seasons, but the limit that the owner settled was about a weekday line's first or last nights, and this festival is over five weeks from both.

**2. A weekday line doesn't rejoin if another overrides one of its days.** The file is `S 100`, `S fri-sun 110` and `S sat 130`. Run `180 2027-07-10..2027-07-11`, `130 2027-07-10` and `110 2027-07-11`. That leaves:

    2027-06-01..2027-08-31 100
    2027-06-01..2027-07-09 fri-sun 110
    2027-07-11..2027-08-31 fri-sun 110
    2027-06-01..2027-08-31 sat 130

A festival on `2027-07-08..2027-07-11` that's put back by `--days` (`sat`, `fri,sun`, `mon-thu`) leaves that line in three pieces.

**3. A move and its opposite leave an extra line in a season's last week.** The file is `S 100`, `S fri 110` and `S sat 130`. Run `-30 2027-08-26..2027-08-31 --days fri,sat`, and then the same with `+30`. That's what README.md advises for a last week: all by `--days`, and straight to the old rates. It leaves:

    2027-06-01..2027-08-31 100
    2027-08-26..2027-08-31 fri,sat 130
    2027-06-01..2027-08-31 fri 110
    2027-06-01..2027-08-25 sat 130

### For the owner to decide
These aren't bugs, and most are in README.md or NOTES.md, but each could hurt. I saw them all.

- **Rounding a linked room unlinks it.** With double at 101 and nonref at `double -10%`, setting nonref to `+0 --round 1` writes a fixed `91`. When double later goes to 200, nonref stays at 91. The edited lines show the lost link, but the summary has no note. Rounding double instead leaves nonref at 90.90, since double doesn't move.
- **A cut can raise a follower, with no note** (questions 1 and 2 in NOTES.md). With double at 100 and single at `double -27` with a floor of 72, `-5 --round 5` takes single from 73 to 75. Likewise, linking single to `"double -20"` with a mistyped `--round 500` saves 500, where a new price would be refused.
- **A later move loses the rounding.** With double at 115 and `105 instead of double -10%`, a `+20` and then a `-20` without `--round` leave 103.50.
- **A hand-written exception is lost in the same way.** `150 instead of double -20` becomes 79 when double goes from 100 to 99.
- **A cut can put a night on sale.** With double at 60, `double -80` has no price. When double goes to 55, it's sold at its floor of 70.
- **A contract under a later ordinary line doesn't protect those nights.** With `S 90 contract` and then `S fri,sat 120`, a Friday goes to 150 with no note. The owner has settled this one.
- **A file that's cut short within its last line can still be read.** `double -15% contract`, cut to `double -15`, is an ordinary link, and moves.
- **A save parts a hard link.** The file's other name keeps the old prices, with no warning. A symbolic link works.
- **A request that runs to 9999 is slow.** On 2,900 lines in 20 rooms, I stopped it after 200 s.
