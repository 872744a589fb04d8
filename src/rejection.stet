// Why a request was rejected. The client gets "ERR", the case's word and the advice.
pub table Rejection | advice: Str {
  unknown           | "that isn't a command"
  denied            | "begin with HELLO and your household's token"
  usage             | "an argument is missing, extra or misspelled"
  date              | "write a date as 2027-02-08"
  length            | "Ramadan has 29 or 30 days"
  time              | "write a time as 17:03, 23:50-1 or 00:04+1"
  offset            | "write an offset as +05:30, from -12:00 to +14:00"
  order             | "give suhoor, then a dawn on that date, then sunset"
  rows              | "your timetable is full, so DROP some old dates"
  eid               | "give your start date first, and then an Eid that's 29 or 30 days after it"
  eid_given         | "that length disagrees with your Eid, so change your Eid or forget it with EID none first"
  seen              | "after the token, give the number of the last MSG that you saw, 0 or new"
  when              | "address a post to now, eid, sunset or suhoor, or to a day's, as in sunset:27"
  topic             | "a post's topic is chat or food"
  text              | "a post needs some text, in UTF-8, with no control characters"
  parent            | "you can only answer a post that you wrote or have been sent"
  withdrawn         | "that post's writer has no copy of it, or nobody has, so use POST instead"
  sender            | "you haven't sent a post with that id"
  quota             | "you have posted too much today"
  full              | "the broker needs more memory before it can take another post"
  long              | "that line is too long"
  busy              | "try again later"
  unsaved           | "the broker couldn't save that, and nothing has changed"
  unsure            | "the broker can't tell whether that was saved"
}

pub fn Rejection.word(self) -> Text {
  if self is :eid_given { "eid" } else { @name }
}
