# Reviews

## 2027-01-08, at 85ce43c
**No bug found.**

### What was tried
On the built broker:
- Odd text, ids, dates, times and offsets, the longest line, and odd `HOUSEHOLDS`. A stranger, 30 wrong tokens, a half-closed connection and one that stops partway through a line.
- A sunset by the real clock, after a kill, with two devices. The post, its reply and a greeting came on time and in order, and a withdrawn greeting didn't come.
- Twelve runs of eight clients that posted, replied, withdrew and changed settings at once, with three kills in each. No inbox had a gap, a repeat, a reply before its post or a copy that was told as withdrawn.
- A whole day's quota from 12 households, all held (720,000 copies). Most requests took under 0.2 s, and withdrawing a thread of 60,000 of those copies took 13 s.
- A full broker (`STET_MEMORY=32M`) that then met `DROP`, thousands of rows, 100 connections or a restart. It still released all that it had accepted.
- A second broker on the same folder, a folder reached through a link, one removed while in use, and a journal cut short. Lost writes stopped it with code 4, except that a last write cut off after a kill is logged as torn and dropped.

The cases below that need another date were run through src/harness.tests.

### For the owner to decide
README.md or NOTES.md allows each of these, but each could hurt someone. The worst is first.

1. **One reply stops a `WITHDRAW`** (NOTES.md's open question). In the ticket's case 3, let London send `REPLY 1 now chat Ameen` at 18:00, before Jakarta's `WITHDRAW 1`. Jakarta gets `COPY 1 jakarta waiting next-ramadan` and `OK 1`, so the year-late greeting that the ticket set out to stop is still coming. Jakarta isn't told why or whom to ask, and can't see the reply, which is held behind that copy.
   - README.md's advice, to have them withdraw the reply, can fail too. London has `HOLD on` and no start date. Jakarta sends `POST now food Come to dinner`, Lagos `REPLY 1 now chat yes` and Jakarta `REPLY 2 now chat great`. Lagos's `WITHDRAW 2` and Jakarta's `WITHDRAW 1` both leave London's copy `waiting start`, and `HOLD off` brings all three. It takes `WITHDRAW 3`, `2` and `1`, in that order.
   - If the replier has left `HOUSEHOLDS`, nobody can withdraw the copy.
2. **A sender who withdraws misses the answers.** Jakarta has `HOLD on` and no start date, and sends `POST now food Come to dinner`, which Lagos gets at once. `WITHDRAW 1` takes only Jakarta's own copy. Lagos's `REPLY 1 now chat We are coming` gets `OK 2`, and Jakarta is never sent it. The only sign is that Lagos's answer has no line for Jakarta.
3. **`WITHDRAW` takes the sender's replies without saying so.** With London holding food, Jakarta sends `POST now food Dinner`, `REPLY 1 now chat Grandma is in hospital, so it is off` and `WITHDRAW 1`. London never gets the news. The answer lists post 1 alone, and only `WHEN 2` shows it.
4. **A greeting can still come a year late.** On 2027-03-08, Jakarta sends `POST eid chat …` and `POST sunset:27 chat …`. London never gives that Eid or that day's row. Once it gives 2028's, they're due on 2028-02-26 and 2028-02-23.
5. **Food can come in a fast after flying east.** London has `HOLD on` and rows up to 2027-02-09 at +00:00, and flies to +07:00, where dawn on the 10th is at 21:41Z on the 9th. Until it supplies that row, food is released, as one post was at 22:30Z.
6. **Nothing frees a full broker's memory.** Withdrawing all 1,604 long posts that had filled one made room for only 124 more. Then even `POST now chat hi` got `ERR full`.

## 2027-01-08, at bcce2e4
**One bug found.** It needs a long thread and a race, so it should be rare.

### Bug: a long `WITHDRAW` can answer `OK` with only part of a reader's thread withdrawn
**Input.** There are 12 households, with `jakarta` first in `HOUSEHOLDS` and by name. None has a start date, and all but London send `HOLD on`.
1. Lagos sends `POST now food Dinner`, and then `REPLY 1 now chat More` 100 times. That makes 1,111 held copies.
2. Lagos sends `WITHDRAW 1`. About 1 ms later, before that's answered, London sends `REPLY 1 now chat Ameen`.
3. Once both are answered, Jakarta sends `HOLD off`.

**Right answer.** Jakarta gets nothing, or else the post, all 100 replies and London's. Those are what it gets when the two requests are sent in turn, in one order or the other. NOTES.md says that if another household's reply is held behind a copy, "none of them is withdrawn". README.md only warns of a part being withdrawn after `ERR unsure` or no reply.

**What it did,** in 10 runs of 10. Lagos got `COPY 1 jakarta waiting start` and `OK 1`, as if Jakarta's thread had been left alone. Jakarta then got the post, the first 9 replies and London's. The newest 91 were withdrawn for good, and a second `WITHDRAW 1` gave the same answer.

With Jakarta's `HOLD off` in place of London's reply, Lagos was told `COPY 1 jakarta released …`, and the same 91 were withdrawn. With 50 replies, which is 561 copies, the race with London's reply did no harm.

### What else was tried
These are places that the first review didn't look, and none showed a bug. On the built broker:
- Data from a build of each of the three earlier layouts, after a kill and after a clean stop. It opened, its held posts could be withdrawn, and the rest came at a real sunset. The build before `WITHDRAW` refuses data with a withdrawal in it.
- Timetables for the years 0000, 1969, 2270 and 9998 beside one for today, and a broker that was suspended across a sunset.
- A slow reader, one that stopped reading and was cut off partway through a line, and ones that were silent for 75 s.
- 2,000 households, 1,500 listeners, two tokens for one household, and 90,000 requests with 15,000 reconnections, over which memory grew by 2 MB.
- Brokers filled at 32, 64 and 128 MB, where all 12 households had the same sunset, after a restart or with 3,000 callers at the door. All was released, 193,000 copies in 7 s at most.
- A kill or a stop partway through releasing or withdrawing a thread of 4,000.

On the simulated clock and disk of src/main.tests: a disk that was full across a sunset, a clock set back during a backlog, and cases 1 to 3 below.

### For the owner to decide
README.md or NOTES.md allows each of these, and the first review doesn't list them. The worst is first.

1. **Food can reach a fasting reader who was offline.** London has `HOLD on` and isn't connected when a food post is released at sunset on 2027-02-08. It signs in at noon on the 9th, and is sent the post in the middle of that fast. The hold covers the inbox, and not the connection.
2. **Sending an old `START` again forgets an Eid, and only says `OK`.** London has sent `START 2027-02-08 30`, and then `EID 2027-03-09 07:30 +00:00` on seeing the moon. A second device, or a script that loads its timetable, repeats that `START`. No Eid greeting comes on the 9th, and food is held until sunset on Eid.
3. **Food stays late after a fast clock is put right.** London has `HOLD on` and its rows.
   - At 23:00 on 2027-02-08, with the clock 7 hours fast, a food post is held. Once the clock is right, `WHEN` says that it's due at once, but it comes at 17:05 the next day.
   - If the clock is a year fast for a few seconds, food that was due at sunset becomes `waiting start`, though the start date is good. Sending `START` again doesn't free it. `HOLD off` does.
4. **A post whose answer was lost is hard to withdraw.** Jakarta sends `POST eid chat Mubrak`, loses its connection, sends it again and gets `OK 2`. `WITHDRAW 2` leaves post 1 to go out. Nothing lists a household's own posts, and `WHEN` shows no text, so Jakarta has to guess at ids.
5. **Respelling a name in `HOUSEHOLDS` makes a new household, with no warning.** With `london` changed to `London` and the same token, its hold is off, so food is released at once. Its held copies stay under the old name, and `WHEN` no longer lists them.
