# Messages After Sunset

A chat broker for a family that keeps Ramadan in several time zones. Ordinary posts go out at once. A greeting can be addressed to each reader's own sunset or predawn meal (suhoor), or to their own Eid, and a reader can have food posts held while they fast. Each household supplies its own timetable, and if a day is missing, the posts that need it wait.

## Running it
Build it with `stet build`. Give each household a one-word name and a secret token, such as `openssl rand -hex 16` makes:

    export HOUSEHOLDS=london:change-me-0123456789,jakarta:change-me-9876543210
    tmp/main --listen 127.0.0.1:7000 --data data

A token has to be one word as `HELLO` reads words, so with no space, tab or line break, and at most 8,000 bytes. If one isn't, the broker exits with code 2 before it listens, and says whose it is and what's wrong, without showing it. The same goes if `HOUSEHOLDS` is written as JSON, as in `{"token":"name"}`.

The protocol is plain text, so across the Internet, reach it through a VPN or an SSH or TLS tunnel. Here's London, in `nc 127.0.0.1 7000`, before Ramadan begins. Its own lines are marked `>`.

    > HELLO change-me-0123456789 0
    OK london 0
    > START 2027-02-08 30
    OK
    > DAY 2027-02-08 05:00 05:40 17:03 +00:00
    OK
    > HOLD on
    OK
    > POST sunset:1 chat One day done. Ramadan Mubarak!
    COPY 1 jakarta waiting start
    COPY 1 london due 2027-02-08T17:03:00Z
    OK 1

At that sunset London is sent this line. Jakarta gets it at its own, once it has supplied that.

    MSG 1 1 london 2027-01-08T09:00:00Z - sunset:1 chat One day done. Ramadan Mubarak!

## The protocol
A request is one line of UTF-8, of up to 8,192 bytes. Its reply ends with a line that begins `OK`, or is `ERR`, a word and some advice (src/rejection.stet lists them).

| Request | What it does |
|-|-|
| `HELLO token seen` | Signs in, and has to come first. `seen` is the number of the last `MSG` that this client has, or `0` for none. With `new`, you only get what's released from now on. |
| `START date days` | Sets the date of your first fast, and whether your month has `29` or `30` days. Send it again when the moon decides otherwise. With your present start date and a length that disagrees with your Eid, it gets `ERR eid`, so change or forget the Eid first. |
| `DAY date suhoor dawn sunset offset` | Adds or replaces a row of your timetable, in local time. For a time across midnight, write `23:50-1` or `00:04+1`. |
| `DROP date` | Removes a row. |
| `HOLD on`, `HOLD off` | Sets whether food posts are held while you fast. It's off at first. |
| `EID date time offset` | Gives or replaces the date of your Eid, and the local time at which you want its greetings. They're written as in `DAY`, so `19:00-1` is the evening before. The date has to be 29 or 30 days after your start date, and sets your month's length to match. A `START` with another date forgets it, unless it's still the day after your last fast. |
| `EID none` | Forgets your Eid, and leaves your month's length alone. |
| `TIMETABLE` | Lists each day of your Ramadan, with its row or `missing`, and then your Eid if you've given it. |
| `NEEDS` | Lists what you have to supply for posts that are waiting, and how many wait for each. A reply counts as waiting for whatever the post ahead of it does. |
| `POST when topic text` | Posts to every household. `topic` is `chat` or `food`. `when` is `now`, each reader's `eid`, their next `sunset` or `suhoor`, or that of a day of their own Ramadan, as in `sunset:27`. `sunset:last` and `suhoor:last` are day 29's or day 30's, whichever their month has. |
| `REPLY id when topic text` | The same, in answer to a post. Nobody gets it before that post. |
| `WHEN id` | Says again when each copy of your post is due. |
| `WITHDRAW id` | Withdraws the copies of your post that are still held, your own included. It's safe to send twice. |

`POST`, `REPLY`, `WHEN` and `WITHDRAW` answer with a line for each reader. The broker's times are in UTC.

    COPY id reader released TIME
    COPY id reader due TIME
    COPY id reader waiting start|day:DATE|eid|next-ramadan
    COPY id reader withdrawn

A released post goes into its reader's inbox, and is sent to each of their connections, between replies. `number` counts 1, 2, 3… through that inbox. Give the last one to `HELLO` when you reconnect, and nothing is missed or repeated.

    MSG number id sender TIME-SENT -|re:id when topic text

### Eid greetings
The first of these that applies decides each copy of a post for `eid`:
1. The reader has no start date: `waiting start`.
2. It was sent at or after 00:00 UTC on the 60th day after their start date, so it's taken to be for next year: `waiting next-ramadan`. For 2027-02-08, that's from 2027-04-09T00:00:00Z.
3. They haven't given their Eid: `waiting eid`, however long ago their last sunset was.
4. The row for their last day is missing: `waiting day:DATE`.
5. It's due at the time that they gave, or at their last day's sunset if that's later. If that has passed, it goes at once.

Like any greeting, it also waits for the food hold, and for a post that it answers.

### Withdrawing a post
A reader is sent nothing about a withdrawn copy, and their `NEEDS` no longer counts it. A released copy stays released, even if its reader hasn't fetched it. The post keeps its id, and still counts toward its day's 5,000. `WITHDRAW` doesn't count, and works when those are used up.

Nobody gets a reply without the post that it answers, so:
- Your own replies that are held behind a copy are withdrawn with it. Each reader loses all of that thread or none, however long it is, and their line says which.
- **If another household's reply is held behind a copy, that copy isn't withdrawn,** and its line still says `due` or `waiting`. Ask them to withdraw their reply, and then send `WITHDRAW` again.
- A reader whose copy was withdrawn gets no copy of a later reply, and has no line in the answer to it.
- A reply to another household's post gets `ERR withdrawn` if that household has no copy of the post, held or released. Use `POST` instead. The writer can still answer it, for those who got it.
- A reply that no household would get has the same refusal. A refused reply uses no id, and doesn't count toward the day's 5,000.

### A start date lapses
Send `START` again each year. The broker can't know when the new month begins, so a start date lapses at 00:00 UTC on the 350th day after it. For 2026-02-18, that's 2027-02-03T00:00:00Z.

From then, if your hold is on, food that would otherwise be released waits, whatever rows you have. Senders are told `waiting start`, and `NEEDS` counts it under `start`. The wait ends with `HOLD off`, or with a `START` that hasn't lapsed, and then the usual rules apply.

`START` still accepts a lapsed date, and `TIMETABLE` lists its days. Chat isn't held, except behind a post that it answers, and a copy that waits for `next-ramadan`, `eid` or a missing day is still reported so.

### If the machine's clock is set back
Within a minute of that, or of starting with it set back, the broker judges every held copy by the corrected clock, with nobody asking. A wait that began at a time that's now in the future is forgotten, and one that began earlier stands. There are limits:
- **What was released stays released,** even if a fast clock sent it early or during a fast. It isn't sent again.
- **A post keeps the time that it was stamped with,** which its `MSG` line shows. A greeting goes by that time, so one that was stamped after a sunset is for the next, and one that was stamped after Ramadan waits for `next-ramadan`. Its sender can withdraw it and post it again.
- A step back of up to a minute is waited out: the time of the broker's changes stands still until the clock has caught up.

## What's proved
**When a copy is due, leaving aside any post that it answers:**
- A reader's Ramadan has as many days as they said, one for each date from their start. Each day has the times in their own row for that date, converted exactly from local time, or has none.
- A greeting for a sunset or a suhoor is for the day that it names. `last` is day 29 or 30, whichever ends the reader's month. If it names no day, it's for the first sunset or suhoor that wasn't known to have passed when it was sent.
- That greeting has no time while its day is missing, and is never due before its moment. With the day supplied, it's due right at that moment, unless that has passed or it's held food.
- An Eid greeting follows the five rules above, with the time that the reader gave converted exactly from local time. Only the hold on food can put it off further.
- For a reader who holds food, a food post is never due during a fast of their Ramadan, while a missing day may be under way, or once their start date has lapsed. If it's given a time, the hold has put it off only to the end of the fast. A row for a date outside the month that they gave doesn't count as a fast.
- Whatever row a missing day turns out to have, held food wasn't due in its fast, and no greeting passed over a moment of it that was still to come. This supposes that the row doesn't run into the supplied days around it (see NOTES.md).
- A post that's put off until a time is put off to a sunset or a suhoor in the reader's timetable, or, if it's an Eid greeting, to the time that they gave. The timetable never delays a `now` post, unless it's held food.
- A post never waits for a start date, a day or an Eid that the reader has supplied, except that held food waits for a new start date once theirs has lapsed.

**What a request does:**
- Nobody's request is run until the server library has accepted their token, and then it's run as that token's household. What's run is the request that was parsed from the line just read, for all the households that the broker started with.
- A setting changes just what it names, for the household that sent it, except that `EID` sets the month's length, and a `START` with another date forgets an Eid that no longer follows the last fast. No other request, and no release of held posts, changes a timetable or an Eid.
- A household's Eid is always the day after its last fast. An `EID` is refused just when it isn't 29 or 30 days after a start date that they've given, and then their settings stay as they were.
- An Eid stays until its household sends `EID`, or gives another start date. A `START` is refused just when it has their present start date and a length that disagrees with their Eid, and then their settings stay as they were.
- A post within the quota is accepted, unless it answers one that its sender can't have seen, or that none of the family has a copy of, or whose writer is another household and has none. Each household gets a copy, except that a reply leaves out those who will never get the post that it answers. A `POST now chat` is released to every household at once.
- If a post or a reply is accepted, somebody in the family has a copy. So has any other household whose post it answers, if it's still in the family.
- A `WITHDRAW` is refused just when the post isn't the caller's. It only takes held copies of that post, and of the caller's own replies behind them. No other request, and no release of held posts, withdraws a copy.
- Each change that a `WITHDRAW` saves takes all or none of a reader's held thread: the replies behind a copy are withdrawn just when that copy is.
- Once a `WITHDRAW` is done, a copy of that post is only still held if another household's reply is held behind it.
- A sender is told that a copy is withdrawn just when it is.
- A sender is never told that a copy is waiting for a start date, a day or an Eid that its reader has supplied, unless food that the reader holds has met that start date's lapse.

**Of every change to the saved data:**
- A copy is only released when it's due, and a reply only after the post that it answers.
- A withdrawn copy stays withdrawn, and is never in its reader's inbox.
- No food post is released to a reader whose hold is on and whose start date has lapsed, or who has none.
- No Eid greeting is released to a reader before they've given their Eid, before the time that they gave, or before the sunset in their own row for their last day.
- A copy is held until it's released or withdrawn. It's never put in an inbox twice, renumbered or taken out of one, and a post is never changed.
- No reply is left held behind a copy that's withdrawn.
- A reply's own wait for a missing day begins no sooner than its reader gets the post that it answers.
- Once a sender is told a time, nothing moves it or releases the copy at another, unless the reader changes a setting, that copy is withdrawn or the clock is set back.
- The broker has an alarm set for that time or sooner, give or take 1 ms. When it rings, each of that reader's copies whose time has come is released, or else a batch of them is, and it's set again for 1 ms later.
- After any change, the alarms are right by the clock of that change, even if it has been set back. A wait that began later than that has an alarm that rings at once, and is forgotten by the time that its reader's backlog is done.

**On a connection:**
- The `MSG` lines that are handed to it are its own household's inbox entries, in order from the number in its `HELLO`, with no gap or repeat.

### Where the proofs stop
- Where a rule says that a request is accepted or refused, what's proved is the code that decides. It's only tested that every well-written request reaches that code, and is carried out just once. A request can also fail because it can't be saved, and a post because there's no room.
- Where a rule says what a sender is told, what's proved is the answer that's worked out for one copy. It's only tested that each `COPY` line carries the answer for its own post and reader.
- A large backlog and a long `WITHDRAW` go in batches. It's only tested that those run to the end.
- The proof of told times supposes that each alarm rings on time and that the clock isn't set back. After an outage, a copy is late, and held food may have another fast to wait out.
- It's only tested that the broker makes a change within a minute of the clock being set back.
- The proofs about saved data start from an empty broker, and follow each change. They don't cover files that something else has edited.
- They take the store's word for what its tables do, and say nothing of a request that panics, which saves nothing. Working out a due time from a timetable is proved to end, and never to panic.

The first five rules about saved data are also checked on every change, which isn't saved if one fails.

### What's only tested
Besides those gaps, only tests cover reading `HOUSEHOLDS`, that every token it accepts can sign in, reading a request's line, where `HELLO … new` begins, reading the clock for `WHEN`, wording the replies and the `MSG` lines, `NEEDS` and `TIMETABLE`, ringing the alarms, waking a connection for a new post, keeping a held post's text out of replies, judging whether there's room for a post and for releasing or withdrawing what's held, and surviving crashes and full disks.

Random weeks also compare the broker with a plain version of it. They have three senders, offsets from -12:00 to +14:00 that include odd ones, times across midnight, outages, clocks that are set back, both ends of a month of 29 or 30 days, Eids that are given, moved and forgotten, posts that are withdrawn from threads, and start dates that lapse.

## What it leaves out
- **If you fly far east, supply the new day first.** The broker takes it that a missing day doesn't run into the supplied days around it. If its dawn comes before the midnight that ends your last supplied day, you could be sent food in the first hours of your fast.
- All posts are kept, even withdrawn ones, on disk and in memory. One client at its quota can add 40 MB a day. Near its memory limit (`STET_MEMORY`, or else the machine's), the broker answers new posts with `ERR full`, and keeps the rest of its room for releasing or withdrawing those that it holds.
- A thread has no limit. A reply or a `WHEN` takes time for each held post above it and each reader, about 0.1 s for 2,500 posts and 12 readers, and other requests wait meanwhile. A `WITHDRAW` looks through all that's held, about 0.1 s for 5,000 posts and 12 readers.
- If a `POST` gets `ERR unsure` or no reply, it may have been saved, and sending it again makes a second post.
- A `WITHDRAW` that takes over 1,000 copies, counting your replies, is saved a few readers at a time. If it gets `ERR unsure` or no reply, only some readers' threads may be withdrawn, so send it again. Other requests that write wait while one reader's thread is withdrawn, about 1 s for 80,000 replies.
