# ratepatch

ratepatch is a command for revenue managers who keep a hotel's prices in a text file, as seasons with other prices for weekends and festivals. You give it a change, such as a new price for two weekends, and it edits that into the right lines. It splits a season where it has to, removes lines that are left with no effect, and joins lines that now agree. Rooms that are priced from the changed one follow along.

Every night that you didn't ask about keeps its price. A contracted rate never moves, and no price that changes falls below the lowest that you allow for its room.

## An example
Build the program in this folder, and put it on your PATH:

    stet release -o out/ratepatch
    export PATH="$PWD/out:$PATH"

Save this as rates.txt. A double costs 100 all summer, except that Fridays and Saturdays cost 120 and need a stay of two nights. A single costs 20 less than a double, and shouldn't go below 70. An airline's crew has a contract for 15% off.

```
room double floor 80
2027-06-01..2027-08-31           100          # summer
2027-06-01..2027-08-31  fri,sat  120  min 2

room single floor 70
2027-06-01..2027-08-31           double -20

room crew floor 60
2027-06-01..2027-08-31           double -15%  contract
```

Now put the double on sale at 85 for two weekends:

    ratepatch set rates.txt double 85 2027-07-02..2027-07-10 --days fri,sat

It prints this summary, and then the lines that it edited:

```
double  120.00 -> 85.00  4 nights  2027-07-02..2027-07-10
single  100.00 -> 70.00  4 nights  2027-07-02..2027-07-10  held at its floor
crew    stays 102.00     4 nights  2027-07-02..2027-07-10  contracted
```

The file becomes:

```
room double floor 80
2027-06-01..2027-08-31           100          # summer
2027-06-01..2027-07-01  fri,sat  120  min 2
2027-07-02..2027-07-10  fri,sat  85   min 2
2027-07-11..2027-08-31  fri,sat  120  min 2

room single floor 70
2027-06-01..2027-08-31           double -20
2027-07-02..2027-07-10  fri,sat  70 instead of double -20

room crew floor 60
2027-06-01..2027-08-31           double -15%  contract
2027-07-02..2027-07-10  fri,sat  102 instead of double -15%  contract
```

The weekend line has been split around the sale. The single would have fallen to 65, so a new line holds it at 70, and another keeps the crew at its agreed 102.

To list each night's prices, and then to call off the sale, run these. The second leaves the file just as it began.

    ratepatch show rates.txt 2027-07-01..2027-07-04
    ratepatch set rates.txt double 120 2027-07-02..2027-07-10 --days fri,sat

## The rate file
A room begins with `room NAME floor AMOUNT`. Its **floor** is the lowest price that a change may give it. Each line below that gives a rate to some nights, and the parts in brackets can be left out:

    DATES  [DAYS]  PRICE  [min NIGHTS]  [contract]  [# comment]

| Part | Written as |
|-|-|
| NAME | One word that begins with a letter, and isn't a day of the week |
| DATES | `2027-07-02`, or `2027-07-02..2027-07-10`, which includes both nights |
| DAYS | `sat`, `fri,sat` or `sun-thu` |

Later lines override earlier ones. A night takes its price, minimum stay, contract and comment from the last line that covers it.

There are three kinds of PRICE:
- A **fixed price** is an amount, such as `120` or `99.50`.
- A **link**, such as `double -20` or `double +12.5%`, follows the price of another room. That room is its **base**, and has to be above it in the file.
- An **exception**, such as `70 instead of double -20`, gives an amount in place of a link, and remembers the link. It's worked out again whenever the base moves on that night.

That goes for an exception that you wrote by hand too, so `150 instead of double -20` becomes 79 when double goes to 99. If a price is meant to outlast its base's moves, write it without `instead of`.

A line that says `contract` has an agreed price, which no change moves. A later line that overrides it, and doesn't have that word, is a **blackout**. Its nights aren't contracted, and can be changed. The contract lasts beneath it, so deleting the blackout brings back the agreed price.

## Making a change

    ratepatch set FILE ROOM PRICE DATES... [--days DAYS] [--round STEP] [--min NIGHTS] [--comment TEXT] [--followers] [--dry-run]
    ratepatch show FILE DATES

Here PRICE is a new price (`180`), a move (`+20` or `-15%`), a link (`"double -20"`) or `keep`. You can give several DATES, and `--days` narrows them to some days of the week. With `--dry-run`, it prints what would change and leaves the file alone.

Contracted nights in a request are skipped and listed. A room that follows the changed one stops at its floor, where an exception holds it. If you set or move a linked room's own price, it gets a fixed price on the nights that change, and stops following its base there.

A change is made completely or not at all. These are the usual reasons why one is refused:
- No line covers a requested night. That keeps a wrong year or a closed season from going on sale.
- A new price or a move would take the requested room below its own floor.
- The request has no nights, or only contracted ones.

The exit code is 1 if the change is refused, and 2 for a mistake in the command or trouble with the file.

### Links, minimum stays and comments

    ratepatch set rates.txt double 180 2027-07-09..2027-07-11 --min 3 --comment "jazz festival" --followers
    ratepatch set rates.txt single "double -20" 2027-07-09..2027-07-11

- **A link** is one argument. The requested nights follow it from then on, in place of any fixed price, link or exception. Where it gives less than the floor, and that isn't the night's price already, the night is held at the floor by an exception. It's refused if its base isn't a room above ROOM, if the base has no price on a requested night that isn't contracted, or if a price would be too large.
- **`keep`** leaves every price, link and exception as it is, even one below its floor.
- **`--min NIGHTS`** sets the minimum stay, and `--min 1` removes it.
- **`--comment TEXT`** replaces the comment, without the spaces at its ends, and an empty one removes it. It has to be one line. If it looks like an option, write `--comment=TEXT`. Comments on lines of their own stay.
- **`--followers`** also gives that minimum stay and comment to each room that's priced from ROOM on that night, directly or through others, whether or not its price moves. An exception follows its base, and a fixed price doesn't. A contracted night takes nothing and passes nothing on.

An option that's left out leaves that part of each night alone. `keep` and `--followers` need `--min` or `--comment`.

### Rounding

    ratepatch set rates.txt double +7% 2027-06-01..2027-08-31 --round 5

`--round STEP` takes an amount above zero, such as `1`, `5` or `0.50`, and can't be used with `keep`. A price is worked out to the cent, and then goes to the nearest multiple of STEP. Halfway goes up.

- **ROOM** is rounded on the requested nights, whether PRICE is a new price, a move or a link. So `+0 --round 1` just rounds what's there. Like any move, that gives a linked night a fixed price if it changes it. To keep the link, give the link as PRICE.
- **Rooms that follow** are rounded on the nights when their base moves, each from its base's rounded price. That doesn't need `--followers`.
- **A new link or a follower stays linked.** Where rounding changes what the link gives, the night gets an exception, such as `105 instead of double -10%`. That's worked out afresh when its base next moves. The file doesn't remember STEP, so give `--round` again then.
- **Floors and contracts still hold.** With a floor of 72 and `--round 5`, a new link or a follower stops at 75 with no note, and a new price or a move that rounds to 70 is refused. A contracted night is never rounded.

The summary shows the rounded prices, with no note for rounding.

## What happens to your lines
The lines that a change doesn't need stay as you typed them. That includes a line that already had no effect, which you may be keeping as a fallback.

When a change makes two neighboring lines agree, such as June's and July's, they become one. Lines with different comments or minimum stays are never joined. If a summer overrides a line for the whole year, lengthening the summer leaves no hole in the middle of the year's line.

A festival cuts its season into pieces. Once every night of the festival has its old rate back, the season is one line again, with its weekday lines, in whatever order you put them back. The fine print lists the cases in which extra lines can remain. The rates are right either way.

## What's proved, and what's only tested
The program is written in Stet, whose compiler proves claims about it. What's proved holds for every file and command, while what's tested has been tried on chosen and generated ones. `stet prove --thorough` and `stet test --thorough --scripts` run those checks.

**The saved file.** Between what the file held and what's saved, each as the program reads it, these are proved for every room and night (src/rules.stet):
- Every night outside the request keeps exactly the same price, minimum stay, comment and contract. So does a night whose rate is contracted.
- No night gains or loses a contract, even beneath a blackout. A contract keeps its link, minimum stay and comment, and its price if it had one. When its base moves, it has an exception just where its link no longer gives that price.
- No changed rate is below its floor.
- With `--round`, every price that moves ends on a multiple of STEP.
- A requested night that isn't contracted gets the price that was asked for, or follows the new link as far as its floor. Another room moves only if its base does, and then follows it as far as its floor.
- With `--round`, those prices go to the nearest multiple, and halfway goes up. A linked price that would move below its floor gets the lowest multiple that the floor allows. Without `--round`, prices are only rounded to the cent.
- A new link, or a follower whose base moves, gets an exception just where rounding or its floor changes what the link gives, unless it's contracted.
- `keep` changes no price, link or exception in any room.
- The requested nights that aren't contracted get exactly the minimum stay and comment that were asked for, and with `--followers` so do the nights that follow them. No other minimum stay, comment or contract changes, so no join can lose one.

One step of that is checked on every run, and not proved: that the edited lines are written out correctly. The new text is read back and compared with them. If they differ, the program stops and leaves the file alone.

**The command** (src/main.stet). Once the command line is sorted into its parts, it's proved that the change has that room, price, step, dates, days, minimum stay, comment and choice of followers. Only the named file is saved, at most once, and never in a dry run. Any other change exits with 0 just when its save has succeeded.

**What's typed** (src/meaning.stet). It's proved that dates and days stand for just those nights of the calendar, and that an amount, a step or an offset is read as that number. A PRICE that's read as a link has the typed room and offset, and only `keep` is read as keep. Each rate line of the file is read once, in order, into the room above it. It covers the nights that it names, and is contracted just when it says so. Each room has the floor that's typed with its name.

**Removing and joining** (src/tidy.stet and the steps that it calls). Of the saved lines of a room whose lines changed, it's proved that:
- No line is left with no effect on any night's rate or contract, apart from an unedited one that had none before.
- No edited line is left apart from a neighbor that has an effect and agrees with it, unless joining them in either one's place would change some night's rate or contract. NOTES.md says what a neighbor is.
- Two pieces of a season or of a weekday line that NOTES.md says can be joined are only left apart for that same reason, or if the change edited neither and they could already have been joined.
- No join changes any night's price, minimum stay, comment or contract, or puts a closed night on sale.

It isn't proved that those joins give a season its lines back after a festival. That's only tested, within the limits under "When extra lines remain".

**Refusing.** It's proved that a room only refuses a change for one of these reasons:
- A requested night has no line.
- A move, or a contract that isn't blacked out, needs a price that's missing.
- A new link's base isn't above the room, or has no price.
- A new price or a move, after any rounding, is below the requested room's own floor.
- A price, after any rounding, would reach 100 billion.

**These are only tested:**
- Which argument of the command line is which, and which command lines are mistakes.
- Reading a line's price, link, minimum stay and comment, apart from the numbers themselves, and which name goes with which room's lines. Also that a valid file or offset is accepted, and that a mistaken file is refused.
- Refusing an unknown room, or a request that has no nights or only contracted ones.
- That a run finishes, without a crash, and isn't slowed by lines that reach far beyond the request.
- That a new price or a move ends a requested night's link if it changes the price, and keeps the link if it doesn't.
- That the lines which a change doesn't need stay as they were typed. Those include comments on lines of their own, and lines that already had no effect.
- That nights which are joined to a later line leave no hole in their own.
- That a contract's lines come out the same with or without its blackouts, and stay above them.
- The spacing of an edited line.
- What's printed, including all of `show`.
- That a save is all or nothing, even in a crash or beside another run.

## The fine print
### Files and saving
- The format above is the only one that's read. It's UTF-8 text, whose lines end with LF or CR LF.
- A change that's saved exits with 0, even if its summary can't be printed.
- If the save itself reports an error, the file may be the old one or the new one, so check it before you repeat a move.
- A save parts a hard link, so the file's other name keeps the old prices.
- A change takes time for each requested night and each line. Ten years on 3,400 lines takes a few seconds, but a request that runs to 9999 can take minutes.

### Floors and contracts
- A line that covers no night is accepted, and protects nothing. `2027-07-08 fri 90 contract` is one, since that date is a Thursday.
- A linked rate that's already below its floor goes up to the floor when its base moves, even if the base goes down, unless it rounds to the price that it had. So does a link that came out negative, which puts that night on sale.
- Beneath a blackout, a night's contract is the last contracted line that covers it. Its exceptions are added, lifted and joined as if the blackout weren't there, and go above it. The summary doesn't list the contract on those nights. If it gives no price there, there's none to keep, and nothing is refused.

### When other lines change
- A line with no effect can be joined away once a change gives it one.
- Pieces of a season or of a weekday line can be joined although the change didn't edit them, if it made that possible. Unedited lines that could already have been joined stay as typed.
- If a line's first or last nights are joined to a later line, they're trimmed from it. So a line that an earlier change has cut in two isn't mended.

### When extra lines remain
A season may not get its old lines back after a festival in these cases:
- Pieces stay apart if they can't be told from seasons that you typed that way. That can happen where a festival took all of a weekday line's nights, so that nothing recalls its days, or where a later line without DAYS, such as a contracted night, falls in it.
- Pieces may stay apart if seven or more nights lie between them. Very rarely, overlapping `--days` requests leave them so.
- Extra lines can remain when a changed price equals another line's, as with a `+20` festival beside weekends that cost 20 more.

If the festival was in the season's first or last week, put it back all by `--days` or all by date, and give each night its own old rate straight away. Use `--days` there if one weekday line overrides another.
