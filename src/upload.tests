import multipart { Part }

const source = Part.field("source", "wire")
const sent_at = Part.field("time", "2027-01-07T09:30:00-05:00")

fn file(bytes: [u8]) -> Part { :file("file", "batch.txt", "text/plain", bytes) }

fn read_parts(parts: [Part]) -> Upload {
  form = multipart.encode(parts)
  read(multipart.read_with_files(form.content_type, form.body))
}

fn lines_of(bytes: [u8]) -> List<Line> { read_parts([source, sent_at, file(bytes)]).lines }

test "the fields may come before or after the file" {
  upload = read_parts([source, file("IBM up"), sent_at])
  expect upload.source == "wire"
  expect upload.time == time.parse("2027-01-07T14:30:00Z")
}

test "each line that isn't blank is a headline, exactly as it was sent" {
  expect lines_of("\u{feff}one\r\n\n \t\n  Nestle\u{301}  <up>\t\nlast") == [
    Line { number: 1, text: "one" },
    Line { number: 4, text: "  Nestle\u{301}  <up>\t" },
    Line { number: 5, text: "last" },
  ]
}

test "a form with a part that's missing, wrong or repeated is refused" {
  good = file("IBM up")
  forms: List<List<Part>> = [
    [sent_at, good],
    [source, good],
    [source, sent_at],
    [:field("source", " "), sent_at, good],
    [source, :field("time", "2027-01-07 09:30"), good],
    [source, source, sent_at, good],
    [source, sent_at, :field("file", "IBM up")],
    [source, sent_at, good, good],
    [source, sent_at, good, :file("other", "b.txt", "text/plain", "lost")],
    [source, sent_at, file("\n \n")],
    [source, sent_at, file([0x41, 0xff])],
  ]

  for parts in forms {
    expect read_parts(parts) fails error.Error { status: 400, .. }
  }
}

table FileName | parameter: Str             | is_given: Bool {
  missing      | ""                         | false
  empty        | `; filename=""`            | false
  plain        | `; filename="b.txt"`       | true
  encoded      | "; filename*=UTF-8''b.txt" | true
}

data SentPart { is_called_file: Bool, file_name: FileName, has_bytes: Bool }
type SentParts = List<SentPart> where it.size <= 4

fn SentPart.has_headline(self) -> Bool { @has_bytes and (@is_called_file or @file_name.is_given) }

test "a form is refused, or else every headline that it sends is read" (others: SentParts, at: u8) {
  var parts: List<SentPart> = others
  parts.insert(Int(at) % (parts.size + 1), SentPart {
    is_called_file: true,
    file_name: :plain,
    has_bytes: true,
  })

  header = "--B\r\ncontent-disposition: form-data; name="
  var body = "{header}source\r\n\r\nwire\r\n{header}time\r\n\r\n2027-01-07T09:30:00Z\r\n"
  var sent = List<Text>()
  for i, part in parts {
    name = if part.is_called_file { "file" } else { "note" }
    content = if part.has_bytes { "story {i}" } else { "" }
    body.add("{header}{name}{part.file_name.parameter}\r\n\r\n{content}\r\n")
    if part.has_headline() { sent.push(content) }
  }

  form = multipart.read_with_files("multipart/form-data; boundary=B", body + "--B--\r\n")
  if others.any(part => part.has_headline() or part.file_name.is_given) {
    expect read(form) fails error.Error { status: 400, .. }
  } else {
    expect read(form).lines.map(line => line.text) == sent
  }
}

test "of the control characters, only a zero byte refuses a file" {
  c = Char(u8(each(0..32)))
  text = "one{c}two"
  if Int(c) == 0 {
    expect lines_of(text) fails error.Error { status: 400, .. }
  } else {
    expect lines_of(text).map(line => line.text).join("\n") == text
  }
}

test "a batch has up to 10,000 headlines of up to 1,000 bytes" {
  expect lines_of("a\n\n".repeat(10_000)).size == 10_000
  expect lines_of("a\n".repeat(10_001)) fails error.Error { status: 413, .. }
  expect lines_of("é".repeat(500)).size == 1
  expect lines_of("é".repeat(500) + "a") fails error.Error { status: 400, .. }
}
