// Reads a feed's upload: a form with the fields `source` and `time`, and a text file in `file`.
import error
import multipart
import time
import ./upload_limits { max_headline_bytes, max_headlines }

pub type Source = Text where it.size <= 100 and not it.is_blank()

// A headline, and the number of its line in the file.
pub data Line { number: Int, text: Text }

pub data Upload { source: Source, time: Moment, lines: List<Line> }

// Fails with a 4xx if any part of the form is wrong.
pub fn read(form: multipart.Form) -> Upload {
  claim if succeeds {
    form.files.size == 1
      and form.files[0].content.utf8() is some(sent)
      and result.lines == headlines_in(sent)
  }

  // Nothing else was sent as the file. A part with no file name is among the fields.
  claim if succeeds {
    every field in form.fields.all { field.0 != "file" or field.1.is_empty() }
  }

  source = error.check_field(
    "source",
    Source.of(form.fields.get("source") else ""),
    "must have 1 to 100 bytes",
  )
  sent_at = error.check_field(
    "time",
    time.parse(form.fields.get("time") else ""),
    "must be an RFC 3339 time, such as 2027-01-07T09:30:00Z",
  )

  // A second file is refused, since its headlines would be lost without a word.
  file = form.file("file") else fail error.bad_request(
    "send the headlines as a file, in the field \"file\"",
    code: "no_file",
  )
  has_nameless_file =
    form.fields.all.any(((name, value)) => name == "file" and not value.is_empty())
  error.check(
    form.files.size == 1 and not has_nameless_file,
    "send only one file",
    code: "too_many_files",
  )
  text = file.content.utf8() else fail error.bad_request("the file isn't UTF-8", code: "not_utf8")
  Upload { source, time: sent_at, lines: headlines_in(text) }
}

fn headlines_in(text: Str) -> List<Line> {
  spec all = text.lines()

  // The file is accepted exactly when it's within README.md's limits, and has no zero byte.
  claim succeeds
    == (1 <= all.count(line => not line.is_blank()) <= 10_000
      and every line in all { line.is_blank() or line.size <= 1_000 }
      and every line in all { not line.has(0) })

  // Each line that isn't blank is a headline, once, in order, and just as it was sent.
  claim if succeeds {
    result.map(line => line.number - 1)
      == range_list(0, all.size).filter(i => not all[i].is_blank())
  }

  claim if succeeds {
    every line in result { all.get(line.number - 1) == line.text }
  }

  var lines = List<Line>()
  for index, line in text.lines() {
    if line.is_blank() { continue }
    number = index + 1
    if line.has(0) {
      fail error.bad_request(
        "line {number} has a zero byte: send UTF-8, not UTF-16",
        code: "zero_byte",
      )
    }

    if line.size > max_headline_bytes {
      fail error.bad_request(
        "line {number} has over {max_headline_bytes} bytes",
        code: "headline_too_long",
      )
    }

    if lines.size == max_headlines {
      fail error.new(413, "a batch may have {max_headlines} headlines", code: "too_many_headlines")
    }

    lines.push(Line { number, text: line })
  }

  error.check(not lines.is_empty(), "the file has no headlines", code: "no_headlines")
  lines
}
