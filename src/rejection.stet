// Why a request was rejected. The client gets "ERR", the case's name and the advice.
pub table Rejection | advice: Str {
  unknown           | "that isn't a command"
  denied            | "begin with HELLO and your household's token"
  usage             | "an argument is missing, extra or misspelled"
  date              | "write a date as 2027-02-08"
  length            | "Ramadan has 29 or 30 days"
  long              | "that line is too long"
  busy              | "try again later"
  unsaved           | "the broker couldn't save that, and nothing has changed"
  unsure            | "the broker can't tell whether that was saved"
}
