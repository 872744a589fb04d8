// Why a request was rejected. The client gets "ERR", the word and the advice. A client acts on the
// word, which README.md lists. `eid` and `eid_given` share one, since both mean that the Eid and
// the month would disagree, but each needs its own advice.
pub table Rejection | word: Str   | advice: Str {
  unknown           | "unknown"   | "that isn't a command"
  denied            | "denied"    | "begin with HELLO and your household's token"
  usage             | "usage"     | "an argument is missing, extra or misspelled"
  date              | "date"      | "write a date as 2027-02-08"
  length            | "length"    | "Ramadan has 29 or 30 days"
  time              | "time"      | "write a time as 17:03, 23:50-1 or 00:04+1"
  offset            | "offset"    | "write an offset as +05:30, from -12:00 to +14:00"
  order             | "order"     | "give suhoor, then a dawn on that date, then sunset"
  rows              | "rows"      | "your timetable is full, so DROP some old dates"
  eid               | "eid"       | "give your start date first, and then an Eid that's 29 or 30 days after it"
  eid_given         | "eid"       | "that length disagrees with your Eid, so change your Eid or forget it with EID none first"
  seen              | "seen"      | "after the token, give the number of the last MSG that you saw, 0 or new"
  when              | "when"      | "address a post to now, eid, sunset or suhoor, or to a day's, as in sunset:27"
  topic             | "topic"     | "a post's topic is chat or food"
  text              | "text"      | "a post needs some text, in UTF-8, with no control characters"
  parent            | "parent"    | "you can only answer a post that you wrote or have been sent"
  withdrawn         | "withdrawn" | "that post's writer has no copy of it, or nobody has, so use POST instead"
  sender            | "sender"    | "you haven't sent a post with that id"
  quota             | "quota"     | "you have posted too much today"
  full              | "full"      | "the broker needs more memory before it can take another post"
  long              | "long"      | "that line is too long"
  busy              | "busy"      | "try again later"
  unsaved           | "unsaved"   | "the broker couldn't save that, and nothing has changed"
  unsure            | "unsure"    | "the broker can't tell whether that was saved"
}

expect Rejection.all.filter(reason => reason.word != reason.name) == [:eid_given]
