# Reviews

## 2027-01-08, at 85ce43c
**No bug found.**

### What was tried
On the built broker:
- Odd text, ids, dates, times and offsets, the longest line, and odd `HOUSEHOLDS`. A stranger, 30 wrong tokens, a half-closed connection and one that stops partway through a line.
- A sunset by the real clock, after a kill, with two devices. The post, its reply and a greeting came on time and in order, and a withdrawn greeting didn't come.
- Twelve runs of eight clients that posted, replied, withdrew and changed settings at once, with three kills in each. No inbox had a gap, a repeat, a reply before its post or a copy that was told as withdrawn.
- A whole day's quota from 12 households, all held (720,000 copies). Most requests took under 0.2 s, and withdrawing a thread of 60,000 of those copies took 13 s.
- A full broker (`STET_MEMORY=32M`) that then met `DROP`, thousands of rows, 100 connections or a restart. It still released all that it had accepted.
- A second broker on the same folder, a folder reached through a link, one removed while in use, and a journal cut short. Lost writes stopped it with code 4, except that a last write cut off after a kill is logged as torn and dropped.

The cases below that need another date were run through src/harness.tests.

### For the owner to decide
README.md or NOTES.md allows each of these, but each could hurt someone. The worst is first.

1. **One reply stops a `WITHDRAW`** (NOTES.md's open question). In the ticket's case 3, let London send `REPLY 1 now chat Ameen` at 18:00, before Jakarta's `WITHDRAW 1`. Jakarta gets `COPY 1 jakarta waiting next-ramadan` and `OK 1`, so the year-late greeting that the ticket set out to stop is still coming. Jakarta isn't told why or whom to ask, and can't see the reply, which is held behind that copy.
   - README.md's advice, to have them withdraw the reply, can fail too. London has `HOLD on` and no start date. Jakarta sends `POST now food Come to dinner`, Lagos `REPLY 1 now chat yes` and Jakarta `REPLY 2 now chat great`. Lagos's `WITHDRAW 2` and Jakarta's `WITHDRAW 1` both leave London's copy `waiting start`, and `HOLD off` brings all three. It takes `WITHDRAW 3`, `2` and `1`, in that order.
   - If the replier has left `HOUSEHOLDS`, nobody can withdraw the copy.
2. **A sender who withdraws misses the answers.** Jakarta has `HOLD on` and no start date, and sends `POST now food Come to dinner`, which Lagos gets at once. `WITHDRAW 1` takes only Jakarta's own copy. Lagos's `REPLY 1 now chat We are coming` gets `OK 2`, and Jakarta is never sent it. The only sign is that Lagos's answer has no line for Jakarta.
3. **`WITHDRAW` takes the sender's replies without saying so.** With London holding food, Jakarta sends `POST now food Dinner`, `REPLY 1 now chat Grandma is in hospital, so it is off` and `WITHDRAW 1`. London never gets the news. The answer lists post 1 alone, and only `WHEN 2` shows it.
4. **A greeting can still come a year late.** On 2027-03-08, Jakarta sends `POST eid chat …` and `POST sunset:27 chat …`. London never gives that Eid or that day's row. Once it gives 2028's, they're due on 2028-02-26 and 2028-02-23.
5. **Food can come in a fast after flying east.** London has `HOLD on` and rows up to 2027-02-09 at +00:00, and flies to +07:00, where dawn on the 10th is at 21:41Z on the 9th. Until it supplies that row, food is released, as one post was at 22:30Z.
6. **Nothing frees a full broker's memory.** Withdrawing all 1,604 long posts that had filled one made room for only 124 more. Then even `POST now chat hi` got `ERR full`.
