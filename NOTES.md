# Notes

## What must always hold
1. A greeting never reaches me early. One for a sunset or a predawn meal comes at my own. One for Eid doesn't come before I've given my Eid, before the time that I gave, or before my last day's sunset.
2. If I ask for food posts to be held, none is released to me while I fast, or once my start date has lapsed. Those that a fast holds come at sunset.
3. If my timetable lacks the day that a post needs, the post waits. No other day stands in for it.
4. I never get a reply before the post that it answers.
5. I get each released post exactly once, even if the broker crashes or my connection drops.
6. The time that a sender is told is when the copy is released, unless its reader changes something, that sender withdraws it or it was told by a clock that's since been set back.
7. Only the family can read or post. Only my household can change its timetable or its Eid, or withdraw its posts.
8. If the broker starts, every household can sign in with its token.
9. The Eid that I've given is always the day after my last fast, and sending my start date again never loses it.
10. If my reply is accepted, somebody has a copy. So has any other household whose post it answers, if it's still in the family.
11. A `WITHDRAW` that's answered `OK` has taken all or none of each reader's held thread. Once I'm told that a copy is withdrawn, its reader never gets it, whatever they set later, and even if the broker restarts.

## Other rules
### Greetings
- A greeting for the next sunset or suhoor that's sent before a reader's Ramadan comes on their day 1.
- A greeting that a reader's Ramadan has no moment left for, because their last sunset has passed, or it names day 30 and they fast 29, waits for their next Ramadan. So do the replies to it, and the sender is told so.
- A greeting that names a day whose moment has passed goes at once, even after the reader's last sunset, unless their Ramadan is over. It's over once its last date is over everywhere, at noon of the next date at -12:00.
- A household has one Ramadan at a time. `START` replaces it, and held posts follow the new one, so an Eid greeting that's still held waits for the new one's Eid. An Eid that a `START` has forgotten doesn't come back.
- `sunset:last` and `suhoor:last` go by the length of the reader's month as it now stands. So if a shorter month was already over when one was sent, it then waits for the next Ramadan.

### Food and missing days
- A fast includes the moment of dawn and not that of sunset. Nobody fasts outside their Ramadan.
- With the hold on and no start date, all food posts wait. Food that waited for a start date, be it absent or lapsed, is then judged from when it began to wait, so it may need that day's row.
- A missing day is taken not to run into the supplied days around it. Its dawn is after the midnight that ends an earlier one, its suhoor is before a later one's date begins, and its sunset is before that one's suhoor.
- A missing day may be under way from the midnight that ends a supplied day before it, until the suhoor of a supplied day after it. With no such neighbors, that's from when its date begins at +14:00 until noon of the next date at -12:00.
- A food post that meets a missing day waits until that day is supplied, the start date moves past it or the hold is turned off, even once the day is over, unless the clock is set back to before it began to wait. A reply can only meet one from when its reader has the post that it answers.

### Delivery, replies and withdrawals
- What fell due while the broker was down is released when it starts, but food still waits out any fast.
- Posts that are released together come in the order that they were sent. Only a post's replies wait behind it.
- A household that's added later gets no earlier posts, and no replies to them.
- If a writer's own copy was withdrawn, nobody else can answer that post, even once the writer has left `HOUSEHOLDS`.
- `WITHDRAW` also covers a copy whose time has come but that hasn't been released yet, and one for a household that's no longer in `HOUSEHOLDS`.

### Lines
- A line that isn't a command, a line that's too long and a refused `HELLO` each close the connection. Blank lines are ignored after `HELLO`.
- A post can have marks of direction, which don't count as control characters.
