// Reads a request from JSON, and says where any mistake in it is, with each name in full.
import json
import ./request { Request }

pub fn read(source: [u8]) -> Request fails json.Error {
  request = json.decode_strict<Request>(source) catch e { fail with_whole_path(e, source) }
  written = json.parse(source)
  check_decimal_places(written, "links", "monthly_charge")
  check_decimal_places(written, "orders", "value")
  request
}

// Money is read with any number of zeros after its cents, but 50.000 may mean fifty thousand.
fn check_decimal_places(written: json.Doc, list: Str, field: Str) fails json.Error {
  for entry in written.at(list).entries() {
    amount = entry.value.at(field)
    digits = amount.as_text() else amount.as_written()
    (_, some(places)) = digits.cut('.') else continue
    has_exponent = places.has('e') or places.has('E')
    if places.size > 2 and not has_exponent {
      mistake = amount.error("must have at most 2 digits after the point")
      fail with_path(mistake, "{list}.{entry.name}.{field}")
    }
  }
}

// Returns what the error prints, however long its path is. Its own text stops at 1,000 bytes.
pub fn explain(e: json.Error) -> Text {
  if e.path.is_empty() { return "{e.reason}" }

  // A LogLine escapes what a terminal would act on, and never cuts a single character short.
  var path = ""
  for c in e.path.chars {
    character = "{c}"
    quoted: LogLine = "{character}"
    path.add(quoted[1..quoted.size - 1])
  }

  "\"{path}\": {e.reason}"
}

// A json.Error would otherwise print each name as *, which wouldn't say which link or order to
// mend.
fn with_path(take e: json.Error, path: Str) -> json.Error {
  e.path = path
  e.with_logged_path("{path}")
}

// Spells out the path of an error that came from decoding `source`. The decoder leaves a name's
// escapes in its path, and cuts the name at 100 bytes.
fn with_whole_path(take e: json.Error, source: [u8]) -> json.Error {
  // A syntax error has no path, and is reported before any other.
  if e.path.is_empty() { return e }
  offset = e.offset else return with_path(e, e.path)
  path = path_to(source, offset)
  if e.cause is not :missing { return with_path(e, path) }

  // The offset is that of the object, which lacks the field at the end of the reader's path.
  (_, some(field)) = e.path.cut_last('.') else return e
  with_path(e, "{path}.{field}")
}

// Where a reader has got to in an object or a list. An object's member has no name until its colon.
type Step = member(Text?) | item(Int)

// Returns the path of the value at `offset`, in text that's valid JSON that far.
fn path_to(source: [u8], offset: Size) -> Text {
  var steps = List<Step>(), last_string: Text? = none, at = 0
  while at < offset {
    match source[at] {
      '{' => steps.push(:member(none))
      '[' => steps.push(:item(0))
      '}' | ']' => _ = steps.pop()
      ':' => steps[steps.size - 1] = :member(last_string)
      ',' => {
        edit step = steps[steps.size - 1]
        step = if step is :item(index) { :item(index + 1) } else { :member(none) }
      }
      '"' => {
        end = closing_quote(source, at)
        last_string = json.unquote(source[at..end + 1].utf8_lossy())
        at = end
      }
      else => {}
    }

    at += 1
  }

  var path = ""
  for step in steps {
    match step {
      :member(some(name)) => path.add(".{name}")
      :member(none) => {}
      :item(index) => path.add("[{index}]")
    }
  }

  path.trim_prefix(".")
}

fn closing_quote(source: [u8], opening: Int) -> Int {
  var at = opening + 1
  while source[at] != '"' {
    at += if source[at] == '\\' { 2 } else { 1 }
  }

  at
}
