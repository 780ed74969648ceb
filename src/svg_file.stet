// Tells an earlier picture, which may be replaced, from any other file.

const white_space = ascii_set(" \t\r\n")
const name_ends = ascii_set(" \t\r\n/>")

// Whether the first element is `svg`, after any XML declaration, doctype, comments or white space.
pub fn is_svg(contents: [u8]) -> Bool {
  var rest = contents
  loop {
    rest = rest[rest.skip(0, white_space)..]
    if rest.starts_with("<!--") {
      rest = after(rest[4..], "-->") else return false
    } else if begins_with_tag(rest, "<?xml") {
      rest = after(rest, "?>") else return false
    } else if begins_with_tag(rest.first_items(10).lower_ascii(), "<!doctype") {
      rest = after_doctype(rest) else return false
    } else {
      return begins_with_tag(rest, "<svg")
    }
  }
}

// The tag's name mustn't go on, as it does in `<svg-list>`.
fn begins_with_tag(bytes: [u8], tag: Str) -> Bool {
  bytes.starts_with(tag) and bytes.get(tag.size) is some(next) and name_ends.has(next)
}

// A `>` doesn't end a doctype if it's in quotes, or in the declarations between `[` and `]`.
fn after_doctype(doctype: [u8]) -> [u8]? {
  var rest = doctype, is_in_brackets = false
  loop {
    byte = try rest.first()
    rest = rest[1..]
    match byte {
      '"' => rest = try after(rest, "\"")
      '\'' => rest = try after(rest, "'")
      '<' if rest.starts_with("!--") => rest = try after(rest[3..], "-->")
      '<' if rest.starts_with("?") => rest = try after(rest, "?>")
      '[' | ']' => is_in_brackets = byte == '['
      '>' if not is_in_brackets => return rest
      else => {}
    }
  }
}

fn after(bytes: [u8], end: Str) -> [u8]? { bytes.cut_bytes(end).1 }
