// A relative URI starts from its playlist's folder, so it has to change when it moves to another.

// Returns the relative URI of the folder `to`, as seen from `from`. Both are absolute paths with no
// . or .. in them. The result is empty or ends with a slash.
pub fn route(from: [u8], to: [u8]) -> Text {
  start = from.split('/').filter(name => not name.is_empty())
  end = to.split('/').filter(name => not name.is_empty())
  var common = 0
  while common < min(start.size, end.size) and start[common] == end[common] { common += 1 }

  var uri = "../".repeat(start.size - common)
  for name in end[common..] { uri.add("{name.percent_encode()}/") }
  uri
}

// `folder` is the route from the joined playlist to the one that had this URI.
pub fn rebase(uri: Str, folder: Str) -> Text {
  if uri.starts_with("/") or has_scheme(uri) { uri } else { folder + uri }
}

const scheme_chars = ascii_set_where(c => c.is_letter() or c.is_digit() or c is '+' | '-' | '.')

fn has_scheme(uri: Str) -> Bool {
  end = uri.bytes.skip(0, scheme_chars)
  end > 0 and uri[0].is_letter() and uri.get(end) == ':'
}

test "a route climbs to the common folder and then descends" {
  expect route("/v/show", "/v/jobs/1") == "../jobs/1/"
  expect route("/v/jobs/show", "/v/jobs") == "../"
  expect route("/v/job", "/v/jobs") == "../jobs/"
  expect route("/a/b", "/") == "../../"
  expect route("/show", "/act #1/100%") == "../act%20%231/100%25/"
}

test "only a relative URI is changed" {
  relative = each("a.ts", "../a.ts", "a.ts?from=https://x", "12:00.ts", "v/a:b.ts")
  expect rebase(relative, "../1/") == "../1/{relative}"

  absolute = each("https://cdn.example/a.ts", "//cdn.example/a.ts", "/a.ts", "skd://k", "data:,k")
  expect rebase(absolute, "../1/") == absolute
}
