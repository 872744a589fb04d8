# Notes

## Open questions
- **What becomes of a greeting that a reader's Ramadan has no moment left for,** because their last sunset has passed, or it names day 30 and they fast 29? It waits for their next Ramadan, and so do the replies to it. The sender is told so. Sending it at once would give it a time that isn't in their timetable.
- **What if a greeting names a day whose moment has already passed for one reader?** They get it at once, late, unless their Ramadan is over.
- **Does "exactly once" reach across connections?** Only the client knows what it read before its line dropped, so it says so when it signs in. Two devices of one household each get every post.

## What must always hold
1. A greeting reaches me at my own sunset or predawn meal, and never earlier.
2. If I ask for food posts to be held, none is released to me while I fast, and they come at sunset.
3. If my timetable lacks the day that a post needs, the post waits. No other day stands in for it.
4. I never get a reply before the post that it answers.
5. I get each released post exactly once, even if the broker crashes or my connection drops.
6. The time that a sender is told is when the copy is released, unless its reader changes something.
7. Only the family can read or post, and only my household can change its timetable.
