// Reads the family from HOUSEHOLDS, and refuses a token that HELLO couldn't carry.
import json
import settings
import server/config
import ./household { Name }

// This leaves room in a line for the rest of a HELLO.
const max_token_size = 8_000

// `names` has the owner of each token, once.
pub data Family { tokens: config.Tokens, names: List<Name> }

data Entry { name: Name, token: List<u8> }

pub fn read_family() -> Family {
  // The library keeps only hashes, and doesn't say whose token it refuses, so this comes first.
  entries =
    settings.secret("HOUSEHOLDS").map(value => parse_entries(value.expose().exact_bytes())) else []
  for entry in entries { entry.check() }

  // The broker only starts if each household that the library found has been checked.
  tokens = config.tokens_from_env("HOUSEHOLDS")
  names = tokens.names().map(text => {
    entry = entries.first_where(entry => entry.name == text)
      else fail config.exit_error(2, "a name in HOUSEHOLDS has to be one word of at most 64 bytes")
    entry.name
  })

  Family { tokens, names }
}

fn Entry.check(self) {
  if @token.utf8() is none or @token.words().first() != @token[..] {
    fail config.invalid("HOUSEHOLDS", "the token of {@name} has to be one word")
  }

  if @token.size > max_token_size {
    fail config.invalid("HOUSEHOLDS", "the token of {@name} is over 8,000 bytes")
  }
}

// Reads name:token pairs, or a JSON object from tokens to names. It leaves out what's malformed or
// badly named, which may be part of a token. `read_family` refuses that without showing it.
fn parse_entries(value: [u8]) -> List<Entry> {
  if value.trim_start().starts_with("\{") {
    document = json.parse(value) catch _ { return [] }
    return (document.root().as_object() else return []).filter_map(member => {
      Entry { name: try Name.of(try member.value.as_text()), token: copy member.name.bytes }
    })
  }

  value.split(',').filter_map(pair => {
    (name, token) = pair.cut(':')
    Entry { name: try Name.of(try name.utf8()), token: copy (try token) }
  })
}
