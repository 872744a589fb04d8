# Messages After Sunset

This is a chat broker for a family that keeps Ramadan in several time zones, so that one household is breaking its fast while another has hours to go. Each household gives the broker its own timetable, and the broker delivers each post at the right time for each of them.

Ordinary posts go out at once. A greeting can be addressed to each reader's own sunset, predawn meal (suhoor) or Eid, and a reader can have posts about food held while they fast. The sender is told when each reader's copy is due. If a timetable lacks a day, the posts that need it wait.

## Running it
Give each household a one-word name and a secret token, such as `openssl rand -hex 16` makes. Then build the broker and start it:

    stet build
    export HOUSEHOLDS=london:change-me-0123456789,jakarta:change-me-9876543210
    tmp/main --listen 127.0.0.1:7000 --data tmp/trial

It's ready once it prints `listening on`. It keeps timetables and posts in the `--data` folder, so give it a fresh one, outside tmp, when the family begins for real. The protocol is plain text, so across the Internet, reach it through a VPN or an SSH or TLS tunnel.

A token has to be one word, with no space, tab or line break, and at most 8,000 bytes. If one isn't, the broker exits with code 2 before it listens, and says whose it is and what's wrong, without showing it. The same goes if `HOUSEHOLDS` is written as JSON, as in `{"token":"name"}`.

### Trying it
Run these commands in a second terminal. The answers below are from 09:00 UTC on 2027-01-08, and yours will have your own date and time.

First, London signs in and asks for food to be held. So that you can try this on any day, it says that its Ramadan begins today, with suhoor at 00:00, dawn at 00:01 and sunset at 23:59 in UTC.

    today=$(date -u +%F)
    printf '%s\n' "HELLO change-me-0123456789 0" "START $today 30" \
      "DAY $today 00:00 00:01 23:59 +00:00" "HOLD on" | nc -w 1 127.0.0.1 7000

The broker answers `OK london 0`, and then `OK` three times. Next, Jakarta sends a greeting for each reader's first sunset, and a post about food.

    printf '%s\n' "HELLO change-me-9876543210 0" "POST sunset:1 chat Ramadan Mubarak" \
      "POST now food Biryani tonight" | nc -w 1 127.0.0.1 7000

It's told that both of London's copies are due at London's sunset. A sender's own household is a reader too, so Jakarta gets the food post at once, and its own greeting waits until it gives a start date.

    OK jakarta 0
    COPY 1 jakarta waiting start
    COPY 1 london due 2027-01-08T23:59:00Z
    OK 1
    COPY 2 jakarta released 2027-01-08T09:00:00Z
    COPY 2 london due 2027-01-08T23:59:00Z
    OK 2
    MSG 1 2 jakarta 2027-01-08T09:00:00Z - now food Biryani tonight

London would be sent both at sunset. To see a post arrive sooner, have London turn its hold off.

    printf '%s\n' "HELLO change-me-0123456789 0" "HOLD off" | nc -w 1 127.0.0.1 7000

The food comes at once, and the greeting still waits for sunset.

    OK london 0
    OK
    MSG 1 2 jakarta 2027-01-08T09:00:00Z - now food Biryani tonight

A real client stays connected, as plain `nc 127.0.0.1 7000` does, and is sent each post as it's released.

## The protocol
A request is one line of UTF-8, of up to 8,192 bytes. Its reply either ends with a line that begins `OK`, or is one line that begins `ERR` (see Refusals, below).

| Request | What it does |
|-|-|
| `HELLO token seen` | Signs in, and has to come first. `seen` is the number of the last `MSG` that this client has, or `0` for none. With `new`, you only get what's released from now on. |
| `START date days` | Sets the date of your first fast, and whether your month has `29` or `30` days. Send it again when the moon decides otherwise. With your present start date and a length that disagrees with your Eid, it gets `ERR eid`, so change or forget the Eid first. |
| `DAY date suhoor dawn sunset offset` | Adds or replaces a row of your timetable, in local time. For a time across midnight, write `23:50-1` or `00:04+1`. |
| `DROP date` | Removes a row. |
| `HOLD on`, `HOLD off` | Sets whether food posts are held while you fast. It's off at first. |
| `EID date time offset` | Gives or replaces the date of your Eid, and the local time at which you want its greetings. They're written as in `DAY`, so `19:00-1` is the evening before. The date has to be 29 or 30 days after your start date, and sets your month's length to match. A `START` with another date forgets it, unless it's still the day after your last fast. |
| `EID none` | Forgets your Eid, and leaves your month's length alone. |
| `TIMETABLE` | Lists each day of your Ramadan, with its row or `missing`, and then your Eid if you've given it. |
| `NEEDS` | Lists what you have to supply for posts that are waiting, and how many wait for each. A reply counts as waiting for whatever the post ahead of it does. |
| `POST when topic text` | Posts to every household. `topic` is `chat` or `food`. `when` is `now`, each reader's `eid`, their next `sunset` or `suhoor`, or that of a day of their own Ramadan, as in `sunset:27`. `sunset:last` and `suhoor:last` are day 29's or day 30's, whichever their month has. |
| `REPLY id when topic text` | The same, in answer to a post. Nobody gets it before that post. |
| `WHEN id` | Says again when each copy of your post is due. |
| `WITHDRAW id` | Withdraws the copies of your post that are still held, your own included. It's safe to send twice. |

`POST`, `REPLY`, `WHEN` and `WITHDRAW` answer with a line for each reader. The broker's times are in UTC.

    COPY id reader released TIME
    COPY id reader due TIME
    COPY id reader waiting start|day:DATE|eid|next-ramadan
    COPY id reader withdrawn

A released post goes into its reader's inbox, and is sent to each of their connections, between replies. `number` counts 1, 2, 3… through that inbox. Give the last one to `HELLO` when you reconnect, and nothing is missed or repeated.

    MSG number id sender TIME-SENT -|re:id when topic text

### Refusals
A refusal is `ERR`, one of these words and some advice. A refused request changes nothing, unless the word is `unsure`.

| Word | What it means |
|-|-|
| `denied` | The first line wasn't a `HELLO` with a household's token. |
| `seen` | The number in `HELLO` is missing, badly written or past the end of your inbox. |
| `busy` | The broker has too many connections, or has been sent too many wrong tokens, so try again later. |
| `unknown` | The line isn't a request. |
| `long` | The line is over 8,192 bytes. |
| `usage` | An argument is missing, extra or misspelled. |
| `date`, `time`, `offset` | That argument isn't written as `2027-02-08`, `17:03` or `+05:30` is, or is out of range. Offsets run from -12:00 to +14:00. |
| `length` | The month's length isn't 29 or 30. |
| `order` | The row doesn't give suhoor, then a dawn on its own date, and then sunset. |
| `rows` | Your timetable has its 1,000 rows, so `DROP` some. |
| `eid` | The Eid isn't 29 or 30 days after a start date of yours, or the `START` disagrees with your Eid. |
| `when`, `topic` | That argument of a post isn't one that `POST` takes. |
| `text` | The post is blank or has a control character, or the line isn't UTF-8. |
| `parent` | You didn't write the post that you're answering, and haven't been sent it. |
| `withdrawn` | The reply would miss the household that it answers, or would reach nobody. |
| `sender` | The id in `WHEN` or `WITHDRAW` isn't that of a post of yours. |
| `quota` | You've sent your 5,000 posts for this day in UTC. |
| `full` | The broker needs more memory before it can take another post. |
| `unsaved` | The broker couldn't save the request, as when its disk is full. |
| `unsure` | The broker can't tell whether the request was saved, or saved only part of a long `WITHDRAW`. |

### Eid greetings
The first of these that applies decides each copy of a post for `eid`:
1. The reader has no start date: `waiting start`.
2. It was sent at or after 00:00 UTC on the 60th day after their start date, so it's taken to be for next year: `waiting next-ramadan`. For 2027-02-08, that's from 2027-04-09T00:00:00Z.
3. They haven't given their Eid: `waiting eid`, however long ago their last sunset was.
4. The row for their last day is missing: `waiting day:DATE`.
5. It's due at the time that they gave, or at their last day's sunset if that's later. If that has passed, it goes at once.

Like any greeting, it also waits for the food hold, and for a post that it answers.

### Withdrawing a post
A reader is sent nothing about a withdrawn copy, and their `NEEDS` no longer counts it. A released copy stays released, even if its reader hasn't fetched it. The post keeps its id, and still counts toward its day's 5,000. `WITHDRAW` doesn't count, and works when those are used up.

Nobody gets a reply without the post that it answers, so:
- Your own replies that are held behind a copy are withdrawn with it, for that reader alone. Each reader loses all of that thread or none, however long it is, and their line says which.
- **If another household's reply is held behind a copy, at any depth, none of that reader's thread is withdrawn,** and the copy's line still says `due` or `waiting`. Ask them to withdraw their reply, and then send `WITHDRAW` again. Limits, below, says when that isn't enough.
- A reader whose copy was withdrawn gets no copy of a later reply, and has no line in the answer to it.
- A reply to another household's post gets `ERR withdrawn` if that household has no copy of the post, held or released. Use `POST` instead. The writer can still answer it, for those who got it.
- A reply that no household would get has the same refusal. A refused reply uses no id, and doesn't count toward the day's 5,000.

### A start date lapses
Send `START` again each year. The broker can't know when the new month begins, so a start date lapses at 00:00 UTC on the 350th day after it. For 2026-02-18, that's 2027-02-03T00:00:00Z.

From then, if your hold is on, food that would otherwise be released waits, whatever rows you have. Senders are told `waiting start`, and `NEEDS` counts it under `start`. The wait ends with `HOLD off`, or with a `START` that hasn't lapsed, and then the usual rules apply.

`START` still accepts a lapsed date, and `TIMETABLE` lists its days. Chat isn't held, except behind a post that it answers, and a copy that waits for `next-ramadan`, `eid` or a missing day is still reported so.

### If the machine's clock is set back
Within a minute of that, or of starting with it set back, the broker judges every held copy by the corrected clock, with nobody asking. A wait that began at a time that's now in the future is forgotten, and one that began earlier stands. There are limits:
- **What was released stays released,** even if a fast clock sent it early or during a fast. It isn't sent again.
- **A post keeps the time that it was stamped with,** which its `MSG` line shows. A greeting goes by that time, so one that was stamped after a sunset is for the next, and one that was stamped after Ramadan waits for `next-ramadan`. Its sender can withdraw it and post it again.
- A step back of up to a minute is waited out: the time of the broker's changes stands still until the clock has caught up.

## Limits
These can surprise a family:
- **Food that was released while you were offline is sent when you sign in, even during a fast.** Its `MSG` line names its topic, so a client can hide it.
- **If you fly far east, supply the new day first.** The broker takes it that a missing day doesn't run into the supplied days around it. If its dawn comes before the midnight that ends your last supplied day, you could be sent food in the first hours of your fast.
- A greeting whose day or Eid is never given comes in the next year that has one.
- The answer to `WITHDRAW` doesn't list the replies that went with the post, though `WHEN` shows each of them.
- A thread that two households wrote has to be withdrawn from its newest reply back, each post by its own sender. A reply from a household that has left `HOUSEHOLDS` keeps it held, since nobody can withdraw that reply.
- If a `POST` gets `ERR unsure` or no reply, it may have been saved, and sending it again makes a second post. Nothing lists your own posts, so you'd have to guess the first one's id to withdraw it.
- A `WITHDRAW` that takes over 1,000 copies, counting your replies, is saved a few readers at a time. If it gets `ERR unsure` or no reply, only some readers' threads may be withdrawn, so send it again. Other requests that write wait while one reader's thread is withdrawn, about 1 s for 80,000 replies.

These matter to whoever runs the broker:
- **Respelling a name in `HOUSEHOLDS` makes a new household, with its hold off.** The timetable and the held copies stay under the old name, and come back with it.
- **An older build can't open the data once this one has run on it,** so back it up before you upgrade. That goes for any build that didn't yet notice a clock being set back.
- All posts are kept, even withdrawn ones, on disk and in memory. One client at its quota can add 40 MB a day. Near its memory limit (`STET_MEMORY`, or else the machine's), the broker answers new posts with `ERR full`, and keeps the rest of its room for releasing or withdrawing those that it holds. Withdrawing frees almost no memory.
- A thread has no limit. A reply or a `WHEN` takes time for each held post above it and each reader, about 0.1 s for 2,500 posts and 12 readers, and other requests wait meanwhile. A `WITHDRAW` looks through all that's held, about 0.1 s for 5,000 posts and 12 readers.

## What's proved
`stet prove` proves these promises for any timetables and any series of requests. Here a copy is *released* when it goes into its reader's inbox, and times are by the broker's clock.

1. **A greeting is never released before your own sunset, suhoor or Eid.** Its moment comes from what you supplied, converted exactly from your local time. It's due right then, unless that has passed, it's held food or it answers a post that you've yet to get.
2. **With your hold on, no food is released while you fast.** Nor is any released while a missing day may be under way, or while your start date is absent or lapsed. A fast puts food off only until it ends. A row for a date outside your month doesn't count as a fast.
3. **The broker never guesses a missing day.** A post that needs that day has no time until you supply it. Whatever its row turns out to be, no held food was due in its fast and no greeting passed over a moment of it that was still to come, so long as it doesn't run into the supplied days around it (see flying east, above).
4. **No post is repeated or skipped, and a reply never comes before the post that it answers.** A copy is held until it's released or withdrawn, and then keeps its place in your inbox. A connection is handed that inbox in order from the number in its `HELLO`, with no gap or repeat.
5. **The time that a sender is told stands,** unless the reader changes a setting, the copy is withdrawn or the clock is set back. An alarm is set for that time or sooner, give or take 1 ms. This supposes that alarms ring on time. After an outage a copy is late, and held food may have another fast to wait out.
6. **A withdrawn copy is never released,** and a sender is told that it's withdrawn just when it is. `WITHDRAW` takes all or none of each reader's held thread. Once it's done, a copy of that post is only still held if another household's reply is held behind it.
7. **Only your household can change its settings or withdraw its posts.** Each request is run as the household whose token was accepted. Your Eid is always the day after your last fast, and stays until you send `EID` or give another start date.

Smaller rules are proved too, and `stet prove --list-claims` lists them all. They say just when a well-written setting, post or `WITHDRAW` is refused, and that an accepted post goes to every household, except that a reply leaves out those who will never get the post that it answers. A `POST now chat` is released to all of them at once.

The broker also checks each change as it runs. It doesn't save one that would alter a post, lose a copy, undo a withdrawal, or release a copy early, twice or ahead of the post that it answers.

### Where the proofs stop
- They start from an empty broker and follow each change, so they don't cover files that something else has edited.
- They take the libraries' word for what the store's tables do and for whose token is whose.
- They say nothing of a request that panics, which saves nothing. Working out a due time from a timetable is proved to end, and never to panic.
- A request that they say is accepted can still fail because it can't be saved, and a post because there's no room.

## What's only tested
`stet test --scripts` runs the tests. These things have tests and no proof:
- The broker reads `HOUSEHOLDS` and each request's line rightly, every token that it accepts can sign in, and `HELLO … new` begins at the right place.
- Every well-written request reaches the code that decides it, and is carried out just once.
- The replies and the `MSG` lines are worded rightly, each `COPY` line has the answer for its own post and reader, and `WHEN` goes by the clock. `NEEDS` and `TIMETABLE` are right, and no reply shows the text of a held post.
- The alarms ring, a connection is woken for a new post, and a large backlog or a long `WITHDRAW` runs to its last batch.
- The broker notices within a minute that the clock has been set back.
- It keeps enough memory to release or withdraw what it holds, and it survives crashes and full disks.

The tests also play random weeks of family life, and compare the broker with a plain version of it. Those weeks have three senders, offsets from -12:00 to +14:00 that include odd ones, times across midnight, outages, clocks that are set back, both ends of a month of 29 or 30 days, Eids that are given, moved and forgotten, posts that are withdrawn from threads, and start dates that lapse.
