// The attribute list of a tag, such as METHOD=AES-128,URI="a,b.key". Values are kept as they were
// written, quotes included, so that attributes this program doesn't know are passed on unchanged.

pub type Attributes { values: Map<Text, Text> }

// Returns none if the list is malformed or repeats a name.
pub fn parse(text: Str) -> Attributes? {
  var values = Map<Text, Text>()
  for item in split_outside_quotes(text) {
    (name, some(value)) = item.trim().cut('=') else return none
    if name.is_empty() or values.has(name) or not is_value(value) { return none }
    values[name] = value
  }

  Attributes { values }
}

fn split_outside_quotes(text: Str) -> List<Str> {
  var items = List<Str>(), start = 0, is_quoted = false
  for at, byte in text.bytes {
    if byte == '"' { is_quoted = not is_quoted }
    if byte == ',' and not is_quoted {
      items.push(text[start..at])
      start = at + 1
    }
  }

  items.push(text[start..])
  items
}

fn is_value(value: Str) -> Bool { not value.is_empty() and not unquoted(value).has('"') }

fn unquoted(value: Str) -> Str {
  inside = value.strip_prefix("\"") else return value
  inside.strip_suffix("\"") else value
}

// Returns the value without its quotes.
pub fn Attributes.get(self, name: Str) -> Str? { unquoted(try @values.get(name)) }

// Returns each name with its value, without quotes.
pub fn Attributes.pairs(self) -> List<(Text, Text)> {
  @values.map((name, value) => (name, Text(unquoted(value))))
}

pub fn Attributes.set_quoted(edit self, name: Str, value: Str) { @values[name] = "\"{value}\"" }

pub fn Attributes.text(self) -> Text { @values.map((name, value) => "{name}={value}").join(",") }

test "a list is written as it was read" {
  text = `METHOD=AES-128,URI="k?a=1,b=2",IV=0x01,X-EMPTY=""`
  list = parse(text) else panic("it's valid")
  expect list.get("URI") == "k?a=1,b=2"
  expect list.get("IV") == "0x01"
  expect list.get("KEYFORMAT") is none
  expect list.text() == text
}

test "a malformed list is refused" {
  expect parse(each("", "A", "A=", "=1", "A=1,", "A=1,A=2", `A="b`, `A="b"c`, `A="`)) is none
}
