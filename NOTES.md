# Notes

## Rules that must always hold
1. Every night that I didn't ask about keeps exactly the same price, in every room.
2. A contracted rate never moves, even if it's relative to a room that does.
3. No rate that changes ends up below its room's floor.
4. Every night that I asked about gets the price that I asked for, unless it's contracted, and the rooms priced from it follow along.
5. Lines with different comments or minimum stays are never joined: every night keeps its own.
6. My file is changed completely or not at all, and the lines that the change doesn't need stay as I typed them.
