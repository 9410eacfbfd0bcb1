# Reviews

## 2027-01-08, after `--round`
I found three bugs, all in rejoining. Each leaves extra lines, but every night has the right rate. I found no wrong price, lost data or panic.

### What I tried
- About 200,000 drawn commands, compared with a separate model on the saved rates, the exit code, the summary's prices and counts, and `show`. They mixed links, floors, contracts, `--round`, `--min`, `--comment` and `--followers`, in files with tabs, mixed line ends, a byte order mark, and rooms named `min`, `contract` or `room`. All agreed.
- About 27,000 festivals that were called off, with several layouts of weekday lines and followers, and several ways and orders of putting nights back.
- Bad steps and options, 30 runs at once, symbolic and hard links, a pipe as FILE, a file cut short, one replaced during a run, and a killed run.
- Ten years of 20 rooms, rounded again and again, up to 57,000 lines. No run took over 6 s.

### Bugs
In each, `S` stands for `2027-06-01..2027-08-31`, the file begins with `room double floor 50`, and each change follows `ratepatch set rates.txt double`. The right answer is the lines that the file began with, by rule 7 in NOTES.md: every night has its old rate back.

**1. The owner's own season stays in pieces after a `+20` festival in the middle of it.** The file is `S 100` and `S fri,sat 120`. Run `+20 2027-07-08..2027-07-10`, `120 2027-07-09`, `100 2027-07-08` and `120 2027-07-10`. That leaves:

    2027-06-01..2027-07-08 100
    2027-06-01..2027-07-10 fri,sat 120
    2027-07-11..2027-08-31 100
    2027-07-11..2027-08-31 fri,sat 120

For `+20` festivals of one to five nights, put back night by night, 188 of the 1,071 orders leave pieces. With `180` as the festival's price, none does. These four lines do look like two typed seasons, but the limit that the owner settled was about a weekday line's first or last nights, and this festival is over five weeks from both.

**2. A weekday line doesn't rejoin if another overrides one of its days.** The file is `S 100`, `S fri-sun 110` and `S sat 130`. Run `180 2027-07-10..2027-07-11`, `130 2027-07-10` and `110 2027-07-11`. That leaves:

    2027-06-01..2027-08-31 100
    2027-06-01..2027-07-09 fri-sun 110
    2027-07-11..2027-08-31 fri-sun 110
    2027-06-01..2027-08-31 sat 130

A festival on `2027-07-08..2027-07-11` that's put back by `--days` (`sat`, `fri,sun`, `mon-thu`) leaves that line in three pieces.

**3. A move and its opposite leave an extra line in a season's last week.** The file is `S 100`, `S fri 110` and `S sat 130`. Run `-30 2027-08-26..2027-08-31 --days fri,sat`, and then the same with `+30`. That's what README.md advises for a last week: all by `--days`, and straight to the old rates. It leaves:

    2027-06-01..2027-08-31 100
    2027-08-26..2027-08-31 fri,sat 130
    2027-06-01..2027-08-31 fri 110
    2027-06-01..2027-08-25 sat 130

### For the owner to decide
These aren't bugs, and most are in README.md or NOTES.md, but each could hurt. I saw them all.

- **Rounding a linked room unlinks it.** With double at 101 and nonref at `double -10%`, setting nonref to `+0 --round 1` writes a fixed `91`. When double later goes to 200, nonref stays at 91. The edited lines show the lost link, but the summary has no note. Rounding double instead leaves nonref at 90.90, since double doesn't move.
- **A cut can raise a follower, with no note** (questions 1 and 2 in NOTES.md). With double at 100 and single at `double -27` with a floor of 72, `-5 --round 5` takes single from 73 to 75. Likewise, linking single to `"double -20"` with a mistyped `--round 500` saves 500, where a new price would be refused.
- **A later move loses the rounding.** With double at 115 and `105 instead of double -10%`, a `+20` and then a `-20` without `--round` leave 103.50.
- **A hand-written exception is lost in the same way.** `150 instead of double -20` becomes 79 when double goes from 100 to 99.
- **A cut can put a night on sale.** With double at 60, `double -80` has no price. When double goes to 55, it's sold at its floor of 70.
- **A contract under a later ordinary line doesn't protect those nights.** With `S 90 contract` and then `S fri,sat 120`, a Friday goes to 150 with no note. The owner has settled this one.
- **A file that's cut short within its last line can still be read.** `double -15% contract`, cut to `double -15`, is an ordinary link, and moves.
- **A save parts a hard link.** The file's other name keeps the old prices, with no warning. A symbolic link works.
- **A request that runs to 9999 is slow.** On 2,900 lines in 20 rooms, I stopped it after 200 s.

## 2027-01-08, a second look
I found four more bugs. The first two lose nights from a line that a later one overrides, which only shows once that later line is deleted by hand. I found no wrong price in force after a command, and no panic. The three bugs above are still open.

### What I tried
The first review compared each night's rate, so I looked at the text, and at what lies beneath the lines in force.

- 60,000 drawn commands on layered files, with contracts, blackouts and comments on lines of their own. The printed edits, given to `patch`, always made the saved file. A dry run printed the same and saved nothing. Repeating a new price, a link or `keep` changed nothing. CR LF endings and those comments stayed.
- About 33,000 changes that were called off: over a year's base price, under blackouts, across two seasons, two at once, and with `--min`, `--comment` and `--followers`.
- Some 30 odd command lines, extreme offsets, Unicode spaces and names, a leap day, and the calendar's first and last nights.
- A file that's empty, doubled, Latin-1 or UTF-16, a folder as FILE, and a save that fails partway. A save keeps the file's permissions and extended attributes.
- Ten years typed by week, by night, out of order, and by month and weekday, with followers that have weekday lines. No run took over 2 s.

### Bugs
As above, `S` stands for `2027-06-01..2027-08-31`, the file begins with `room double floor 50`, and each change follows `ratepatch set rates.txt double`.

**1. A contract loses its blackout dates when its base goes up and comes back.** The file is:

    S 100
    room crew floor 60
    S double -15% contract
    2027-07-09..2027-07-11 150 # blackout

Run `120 S`, `100 2027-06-01..2027-07-08 2027-07-12..2027-08-31` and `100 S`. The right answer is the file as it began: no command named crew, double is back at 100, and that line is the only record of what was agreed. But from the second command on, crew has:

    2027-06-01..2027-07-08 double -15% contract
    2027-07-12..2027-08-31 double -15% contract
    2027-07-09..2027-07-11 150 # blackout

The summary only says that crew `stays 85.00`. Delete the blackout, and `show` gives `-` for those nights, in place of `85.00 contract`. NOTES.md only promises to keep a contract that the change didn't edit, but I count this as lost data.

Two overlapping moves do it too. With the blackout `2027-07-01..2027-08-31 double +0`, run `+20 S`, `+10 2027-06-01..2027-07-31`, `-20 S` and `-10 2027-06-01..2027-07-31`. The contract now ends on 2027-07-31, a month early.

**2. A discount that's called off leaves a hole in the year's base price.** The file is `2027-01-01..2027-12-31 90` and `S 100`. Run `-10 2027-07-09..2027-07-11`, and then the same with `+10`. The right answer is those two lines, by rules 6 and 7: every night has its old rate back, and neither change needed the year's line. It leaves:

    2027-01-01..2027-07-08 90
    2027-07-12..2027-12-31 90
    2027-06-01..2027-08-31 100

Delete the summer's line, and those three nights have no price, in place of 90. Setting `90` and then `100` does the same.

**3. A price that the floor doesn't hold is noted as `held at its floor`.** The file is `S 100`, `room single floor 70` and `S double -10%`. Run `80 2027-07-09..2027-07-11 --round 5`, which rounds single from 72 to 70, rightly with no note. Then `keep 2027-07-09..2027-07-11 --min 3 --followers` prints:

    single  stays 70.00  3 nights  2027-07-09..2027-07-11  held at its floor, min 1 -> 3

The note should be just `min 1 -> 3`, since NOTES.md says that a price that's only rounded down to its floor isn't noted so. A hand-written `70 instead of double -20` gets that note from `keep` too, with double at 200.

**4. Two overlapping moves that are undone leave two seasons tangled.** The file is `2027-06-01..2027-07-15 100`, `2027-07-16..2027-08-31 110` and `S fri,sat 150`. Run `-10 2027-07-14`, `+10 2027-07-14..2027-07-19 --days sun-thu`, the same with `-10`, and `+10 2027-07-14`. The right answer is those three lines, by rule 7. Every rate is right, but both seasons have other dates:

    2027-07-15..2027-08-31 110
    2027-06-01..2027-07-19         100
    2027-07-16..2027-07-19 sun-thu 110
    2027-06-01..2027-08-31 fri,sat 150

It's rare: just four of my draws across two seasons left an extra line.

### For the owner to decide
I saw each of these.

- **A contract's price can change beneath a blackout.** In bug 1's file, give double the line `2027-07-09..2027-07-11 180`, so that the contract gives 153 on those nights. `+10 S` rewrites all of it as `85 instead of double -15% contract`. Delete the blackout, and they're contracted at 85. Should a contract keep its price on nights when it isn't in force?
- **An exception can outlast its cause beneath a blackout.** With the blackout `S fri,sat 150` in that file, run `+20 S`, and then `-20 S` by `--days sun-thu` and by `--days fri,sat`. Crew keeps `S 85 instead of double -15% contract`, above a `sun-thu` line with the plain link.
- **A line that covers no night is accepted without a word.** `2027-07-08 fri 90 contract` names a Thursday, so it protects neither night, and both go to 150 when that's asked for.
- **A line that had no effect can be joined away.** With `2027-07-01..2027-08-31 100` above `S 100`, setting `180 2027-07-09..2027-07-11` leaves just one line at 100, though README.md says that an unedited line with no effect stays.
- **A forgotten `..` is easy to miss.** `120 2027-07-01 2027-07-05` changes two nights, and the summary says `2 nights  2027-07-01..2027-07-05`.
