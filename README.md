# Messages After Sunset

A chat broker for a family that keeps Ramadan in several time zones. Ordinary posts go out at once. A greeting can be addressed to each reader's own sunset or predawn meal (suhoor), and a reader can have food posts held while they fast. Each household supplies its own timetable, and if a day is missing, the posts that need it wait.

## Running it
Build it with `stet build`. Give each household a one-word name and a secret token, such as `openssl rand -hex 16` makes:

    export HOUSEHOLDS=london:change-me-0123456789,jakarta:change-me-9876543210
    tmp/main --listen 127.0.0.1:7000 --data data

The protocol is plain text, so across the Internet, reach it through a VPN or an SSH or TLS tunnel. Here's London, in `nc 127.0.0.1 7000`, before Ramadan begins. Its own lines are marked `>`.

    > HELLO change-me-0123456789 0
    OK london 0
    > START 2027-02-08 30
    OK
    > DAY 2027-02-08 05:00 05:40 17:03 +00:00
    OK
    > HOLD on
    OK
    > POST sunset:1 chat One day done. Ramadan Mubarak!
    COPY 1 jakarta waiting start
    COPY 1 london due 2027-02-08T17:03:00Z
    OK 1

At that sunset London is sent this line. Jakarta gets it at its own, once it has supplied that.

    MSG 1 1 london 2027-01-08T09:00:00Z - sunset:1 chat One day done. Ramadan Mubarak!

## The protocol
A request is one line of UTF-8, of up to 8,192 bytes. Its reply ends with a line that begins `OK`, or is `ERR`, a word and some advice (src/rejection.stet lists them).

| Request | What it does |
|-|-|
| `HELLO token seen` | Signs in, and has to come first. `seen` is the number of the last `MSG` that this client has, or `0` for none. With `new`, you only get what's released from now on. |
| `START date days` | Sets the date of your first fast, and whether your month has `29` or `30` days. Send it again when the moon decides otherwise. |
| `DAY date suhoor dawn sunset offset` | Adds or replaces a row of your timetable, in local time. For a time across midnight, write `23:50-1` or `00:04+1`. |
| `DROP date` | Removes a row. |
| `HOLD on`, `HOLD off` | Sets whether food posts are held while you fast. It's off at first. |
| `TIMETABLE` | Lists each day of your Ramadan, with its row or `missing`. |
| `NEEDS` | Lists what you have to supply for posts that are waiting, and how many wait for each. |
| `POST when topic text` | Posts to every household. `topic` is `chat` or `food`. `when` is `now`, each reader's next `sunset` or `suhoor`, or that of a day of their own Ramadan, as in `sunset:27`. |
| `REPLY id when topic text` | The same, in answer to a post. Nobody gets it before that post. |
| `WHEN id` | Says again when each copy of your post is due. |

`POST`, `REPLY` and `WHEN` answer with a line for each reader. The broker's times are in UTC.

    COPY id reader released TIME
    COPY id reader due TIME
    COPY id reader waiting start|day:DATE|next-ramadan

A released post goes into its reader's inbox, and is sent to each of their connections, between replies. `number` counts 1, 2, 3… through that inbox. Give the last one to `HELLO` when you reconnect, and nothing is missed or repeated.

    MSG number id sender TIME-SENT -|re:id when topic text

## What's proved
Given the days of a reader's Ramadan, and whether they hold food:
- Each day has the times in its own date's row, converted exactly from local time, or has none.
- A greeting for a numbered day is never due before that day's moment, and has no time while that day is missing. With the day supplied, it's due right then, unless it's held food, or that's already past. One for the next sunset or suhoor is never due before one of the reader's that hadn't passed when it was sent.
- For a reader who holds food, a food post is never due during a fast in their timetable. If an ordinary one is given a time, that's no later than the end of the fast.
- A post that's put off until a time is put off to a sunset or a suhoor in the reader's timetable. The timetable never delays an ordinary post that isn't held food.

And of the saved data:
- A reply is only released to a reader whose inbox has the post that it answers.
- A copy is never put in an inbox twice, renumbered or taken back, and a post is never changed.

These are checked on every change, which isn't saved if one fails: a copy is only released when it's due, a held copy is never dropped, and a reply's number comes after its parent's.

The rest is only tested. That includes counting the days from the start date, choosing which sunset is the next, telling whether a missing day could be under way, releasing copies on time, the times that senders are told, sending each inbox entry once on a connection, signing in, and surviving crashes.

## What it leaves out
- A post can't be withdrawn, and all posts are kept, on disk and in memory.
- If a `POST` gets `ERR unsure` or no reply, it may have been saved, and sending it again makes a second post.
