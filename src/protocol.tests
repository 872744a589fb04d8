test "a row reads back as it was written" (row: Row) {
  expect parse("DAY 2027-02-08 {row.words()}") is :command(:set(:day(_, found))) and found == row
}

test "no line panics the parser" (line: List<u8>, words: List<Text>) {
  _ = parse(line) catch _ {}
  _ = parse_hello(line) catch _ {}
  for command in ["START", "DAY", "DROP", "EID", "POST", "REPLY", "WITHDRAW"] {
    _ = parse("{command} {words.join(" ")}") catch _ {}
  }
}

const verbs: List<Text> = [
  "START", "DAY", "DROP", "HOLD", "EID", "POST", "REPLY", "WITHDRAW", "TIMETABLE", "NEEDS", "WHEN",
]

// That's the refusal that closes a connection.
test "a line is unknown just when it doesn't begin with a command, whatever its bytes" (
  rest: List<u8>,
) {
  line = concat([each("", "EAT ", "POST now chat ", "HOLD ", "EID ", "WITHDRAW "), rest])
  is_unknown = {
    _ = parse(line)
    false
  } catch reason {
    reason is :unknown
  }

  expect is_unknown == not verbs.any(verb => line.words().first() == verb.bytes)
}

expect parse("DAY 2049-06-21 23:50-1 01:10 00:04+1 -03:30")
  is :command(:set(:day(_, Row { suhoor: -10, dawn: 70, sunset: 1444, offset: -210 })))

expect parse("START 2027-02-08") fails :usage
expect parse("START 2027-02-30 30") fails :date
expect parse("START 9999-12-31 30") fails :date
expect parse("START 2027-02-08 28") fails :length
expect parse("DAY 2027-02-08 5:00 05:40 17:03 +00:00") fails :time
expect parse("DAY 2027-02-08 05:00 05:40 17:03+1 +00:00") fails :time
expect parse("DAY 2027-02-08 05:00 05:40 17:03 07:00") fails :offset
expect parse("DAY 2027-02-08 05:00 05:40 17:03 +14:01") fails :offset

// A sunset on the 12-hour clock isn't taken for the next morning.
expect parse("DAY 2027-02-08 05:00 05:40 05:03 +00:00") fails :order
expect parse("DAY 2027-02-08 05:40 05:40 17:03 +00:00") fails :order

expect parse("EID 2027-03-09 19:00-1 -03:30")
  is :command(:set(:eid(Eid { at: -300, offset: -210, .. })))

expect parse(each("EID", "EID off", "EID none now")) fails :usage
expect parse("EID 2027-02-30 07:30 +00:00") fails :date
expect parse("EID 2027-03-09 11:59-1 +00:00") fails :time
expect parse("EID 2027-03-09 07:30 +14:01") fails :offset

expect parse(" POST now chat  POST  it ") is :command(:post(draft)) and draft.body == "POST  it"
expect parse("POST now chat رمضان كريم\u{200f}!") is :command(:post(_))
expect parse("POST now chat") fails :text
expect parse("POST now chat hi\rMSG 1 1 mother") fails :text
expect parse("POST now chat hi\u{2028}MSG 1 1 mother") fails :text
expect parse(concat(["POST now chat caf", [0xe9]])) fails :text
expect parse_hello("HELLO token") fails :seen
expect parse_hello("HELLO token -1") fails :seen

expect parse("POST suhoor:30 chat hi") is :command(:post(draft))
  and draft.when == :on_day(30, :suhoor)

expect parse("POST {each("noon", "sunset:", "sunset:0", "sunset:31", "now:1")} chat hi") fails :when
expect parse("POST {each("last", "now:last", "sunset:Last", "sunset:last:1")} chat hi") fails :when
expect parse("POST {each("eid:1", "eid:last", "eid:", "sunset:eid")} chat Hello") fails :when
expect parse("POST now samosas are ready") fails :topic
expect parse("HOLD yes") fails :usage
