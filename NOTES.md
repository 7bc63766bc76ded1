# Notes

## Open questions
- **Does case matter?** The spec doesn't say. A name matches only as it's spelled, so that the ticker
  CAT doesn't tag "cat". For a wire that writes in capitals, the desk lists "APPLE" beside "Apple".
- **Does the common-word mark cover a company's other names?** We take each entry on the list as a
  symbol with a mark of its own. So "ALL" can need a cashtag sign while "Allstate" doesn't.
- **Can a candidate that lost still beat another?** We say no. If A overlaps a longer B, which loses
  to a still longer C that A doesn't touch, then A and C are both tagged.
- **Should a change to the symbol list retag old batches?** We say no. A batch keeps the tags that
  analysts saw, from the list as it stood when the batch arrived.

## Rules that must always hold
1. A tag begins and ends at a word boundary, and covers the name of a symbol on the desk's list.
2. No two tags in a headline overlap. Where candidates overlap, the longest wins, and a tie goes to
   the leftmost. A mention is left untagged only if it lost to a tag in that way.
3. A symbol marked as a common word is tagged only when `$` comes immediately before it.
4. Tagging never changes a headline's text, and every tag's offsets lie within it.
5. A batch is stored whole or not at all, and once it's acknowledged it's never lost or changed.
6. An analyst's open page gets every new headline once, in order, even if it has to reconnect. So
   each new batch's id is greater than every stored one, whatever the clock does.
7. Only the desk changes the symbol list, only its feeds upload, and only its people read.

## Other rules
- A word is a run of letters, digits and underscores, in any script, with the combining marks on
  them and any soft hyphens and joiners between them. An emoji is no part of the word after it.
  Every other offset is a boundary. So "Apple's" has Apple, and "S&P" has S and P unless a longer
  name or the common-word mark stops them. Text with no spaces, as in Chinese, isn't split.
- "Longest" counts code points, without the cashtag sign. Text isn't normalized before it's matched.
- A name is on the list once, so it stands for one security. `common_word` has no default.
- A name, or a security of up to 32 bytes, needs a letter or a digit, and can't have a control
  character or a space at either end.
- Lines end with LF or CR LF. Blank lines and a byte order mark are skipped, and nothing is trimmed.
  A headline keeps its line's number, and is stored even if it has no tags.
- One bad line refuses the whole upload. So does a file with no headlines, or a second file.
- A source is the feed's own word, of up to 100 bytes, and isn't checked against its key.
- Batches are listed in the order that they were stored, whatever their `time`, and are kept for good.
- An upload that repeats an `idempotency-key` within a day isn't stored again, and gets 409
  `already_done`, even if its file differs. Without that header, the same file makes another batch.
- The page opens with the newest 200 headlines, grows to 10,000, and links to the older ones.
- If its stream breaks, or a request for rows fails or takes a minute, the page reconnects after 3
  seconds and catches up. It also replaces its stream every 30 seconds, in case that has gone silent.
- The desk chooses an analyst's first password. Starting the server with a new `DESK_NAME` adds
  another desk account, and one desk account can't remove another.
- Ten minutes after logging in, the desk has to send its `password` to make a feed's key.
