// An upload whose headlines have been tagged. Its claim tells the store's proofs about the tags,
// which are worked out before the change that saves them.
import ./headlines { Headline }
import ./tagging { Tagger }
import ./upload { Upload }

// Each headline comes with the number of its line.
pub type TaggedUpload {
  pub readonly source: Text,
  pub readonly time: Moment,
  pub readonly headlines: List<(Int, Headline)>,
}
  claim every row in @headlines { tags_are_in_order(row.1) }

spec fn tags_are_in_order(headline: Headline) -> Bool {
  Headline { text, tags } = headline
  (every tag in tags { tag.start < tag.end <= text.char_count() })
    and every i in 1..tags.size { tags[i - 1].end <= tags[i].start }
}

pub fn TaggedUpload.new(sent: Upload, tagger: Tagger) -> TaggedUpload {
  claim result.source == sent.source and result.time == sent.time
  claim result.headlines.size == sent.lines.size
  claim every i, line in sent.lines { result.headlines[i] == (line.number, tagger.tag(line.text)) }

  headlines = sent.lines.map(line => (line.number, tagger.tag(line.text)))
  TaggedUpload { source: sent.source, time: sent.time, headlines }
}
