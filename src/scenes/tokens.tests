// Who can sign in, and which tokens the broker starts with.
import json
import server/scenarios { start, write_bytes }
import ../main {
  everyone, hello, households, london_alone, send, with_broker, with_family, with_households,
}

with scenarios

// Expects the broker not to start, and returns what it says.
fn refusal_of(value: Str) -> Text {
  var complaint = ""
  with_households(value, since => {
    expect since.exit_codes() == [2] and since.output() == ""
    complaint = since.log_lines().join("\n")
  })

  complaint
}

test "a household signs in by its token, and gives its start date" {
  with_broker(() => {
    expect send("london", hello("london")) == "OK london 0"
    expect send("london", "START 2027-02-08 31") == "ERR length Ramadan has 29 or 30 days"
    expect send("london", "\r\nSTART 2027-02-08 30\r") == "OK"
  })
}

test "a stranger is turned away, and their later lines aren't run" {
  first = each("START 2027-02-08 30", "HELLO", hello("paris"))
  with_broker(() => {
    reply = write_bytes("stranger", "{first}\n{hello("london")}\n", 1s)
    expect reply.bytes() == "ERR denied begin with HELLO and your household's token\n"
    expect reply.is_closed()
  })
}

test "a name that's respelt is a new household, and the old one keeps its held copies" {
  with_family(london_alone, () => {
    _ = send("jakarta", "POST now food Biryani")

    start(["HOUSEHOLDS={households(everyone).replace("london:", "London:")}"])
    expect send("respelt", hello("london")) == "OK London 0"
    expect send("respelt", "TIMETABLE") == "OK hold off"
    _ = send("sender", hello("jakarta"))
    expect send("sender", "WHEN 1").lines() == [
      "COPY 1 jakarta released 2027-03-08T12:00:00Z",
      "COPY 1 lagos released 2027-03-08T12:00:00Z",
      "OK 1",
    ]

    start(["HOUSEHOLDS={households(everyone)}"])
    _ = send("again", hello("jakarta"))
    expect send("again", "WHEN 1").contains("COPY 1 london due 2027-03-08T17:53:00Z")
  })
}

test "the broker doesn't start with a token of several words, and says whose it is" {
  complaint = refusal_of(
    each(
      "london:dates and water at sunset,jakarta:change-me-9876543210",
      `{"dates and water at sunset":"london"}`,
      `{"dates and water at sunset":"london","half-a-pair-\ud800":"jakarta"}`,
    )
  )
  expect complaint == "error: HOUSEHOLDS: the token of london has to be one word"
}

test "nor with a token of over 8,000 bytes" {
  complaint = refusal_of("london:{"x".repeat(each(8_001, 9_000, 20_000))}")
  expect complaint == "error: HOUSEHOLDS: the token of london is over 8,000 bytes"
}

test "a refusal shows no part of a token, even one that could be taken for a name" {
  complaint = refusal_of(
    each(
      "london:dates, and water: at sunset",
      `{"london":"dates and water"}`,
      `{"dates and water":"london"`,
    )
  )
  expect complaint.contains("HOUSEHOLDS") and not complaint.contains("water")
}

test "the longest token signs in, and so does one in Arabic" {
  token = each("x".repeat(8_000), copy "تمروماءعندالغروب1234")
  with_households("london:{token}", _ => {
    expect send("london", "HELLO {token} 0") == "OK london 0"
  })
}

// What a token is made of. HELLO splits its line at a gap.
table Piece | written: Str | is_gap: Bool {
  latin     | "dates"      | false
  arabic    | "تمر"        | false
  emoji     | "🌙"         | false
  no_break  | "\u{a0}"     | false
  colon     | ":"          | false
  path      | "/"          | false
  braces    | "\{}"        | false
  escape    | `\u0020`     | false
  quoted    | `","`        | false
  space     | " "          | true
  tab       | "\t"         | true
  line_feed | "\n"         | true
  enter     | "\r"         | true
  form_feed | "\u{c}"      | true
}

type Place = Int where 0 <= it <= 2
type Excess = Int where -2 <= it <= 2

// The token is padded to about the limit if it has an `excess`. It may be London's second.
test "the broker starts just when every household can sign in with its token" (
  pieces: [Piece?; 3],
  excess: Excess?,
  is_json: Bool,
  place: Place,
  owner_is_new: Bool,
) {
  set_time_limit(120s)
  chosen = pieces.filter_map(piece => piece)
  var token = chosen.map(piece => piece.written).join("")
  if excess is some(bytes) { token += "x".repeat(8_000 + bytes - token.size) }

  owner = if owner_is_new { "lagos" } else { "london" }
  var entries: List<(Text, Text)> = [
    ("jakarta", "change-me-9876543210"),
    ("london", "change-me-0123456789"),
  ]
  entries.insert(place, (owner, token))

  // Only JSON can hold a quote or a comma.
  value = if is_json or chosen.has(:quoted) {
    json.pretty(json.encode(Map.of(entries, ((name, secret)) => (secret, name))))
  } else {
    entries.map(((name, secret)) => "{name}:{secret}").join(",")
  }

  if token.is_empty() or chosen.any(piece => piece.is_gap) {
    expect refusal_of(value) == "error: HOUSEHOLDS: the token of {owner} has to be one word"
  } else if token.size > 8_000 {
    expect refusal_of(value) == "error: HOUSEHOLDS: the token of {owner} is over 8,000 bytes"
  } else {
    with_households(
      value,
      _ => for index, (name, secret) in entries {
        expect send("client-{index}", "HELLO {secret} new\r") == "OK {name} 0"
      },
    )
  }
}
