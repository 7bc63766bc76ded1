# Notes

## Open questions
None.

## Rules that must always hold
1. A tag begins and ends at a word boundary, and covers just the name of a symbol on the desk's list,
   as it's listed or wholly in capitals, or a look-alike of either. It has that symbol's security.
2. No two tags in a headline overlap. Where candidates overlap, the longest wins, and a tie goes to
   the leftmost. A mention that rule 3 allows is left untagged only if it lost to a tag in that way.
3. A symbol marked as a common word is tagged only when `$` comes immediately before it. A word that's
   listed only as a common word is never tagged by itself without a `$`, whichever other names have it
   as their capitals.
4. Tagging never changes a headline's text, and every tag's offsets lie within it.
5. A batch is stored whole or not at all, and once it's acknowledged it's never lost or changed. An
   upload that gets 201 has every headline that it sent stored, and one that gets 400 or 503 has none.
6. An analyst's open page gets every new headline of its view once, in order, even if it has to
   reconnect, and however many tabs are open. So each new batch's id is greater than every stored
   one, whatever the clock does. Changes to the symbol list never hold those headlines back.
7. Only the desk changes the symbol list, only its feeds upload, and only its people read.
8. Swapping a character of a headline for a look-alike never changes which spans are tagged.
9. A refused file, symbol or watchlist changes nothing.
10. A filtered list or page has every stored headline with a tag for one of its securities, once and
    in order, and no other.
11. Only its owner can read or change a watchlist. Not even the desk can.

## Other rules

### Matching
- A word is a run of letters, digits and underscores, in any script, with the combining marks on
  them and any soft hyphens and joiners between them. An emoji is no part of the word after it.
  Every other offset is a boundary, so "Apple's" has Apple. Text with no spaces isn't split, so
  "苹果Apple发布" has no tag.
- "Longest" counts code points, without the cashtag sign. A candidate that lost beats nobody: if A
  overlaps a longer B, which loses to a still longer C that A doesn't touch, then A and C are tagged.
- The look-alikes are the apostrophes U+0027, U+2018 and U+2019, the spaces U+0020, U+00A0 and U+202F,
  and the hyphens U+002D, U+2010 and U+2011. Dashes, tabs, doubled spaces and accents aren't among
  them. They only count for matching, so names are stored and listed as they were sent, and two
  spellings may both be on the list.
- A name is put in capitals by Unicode's simple uppercase mapping, which is the same in every language.
  So ß stays, i and ı both become I, ǅ becomes Ǆ and ⅱ becomes Ⅱ.
- Of the names that may be tagged on the very same span, the one spelled as in the headline wins.
  Failing that, it's the first in `GET /symbols` that fits as it's listed, and failing that the first
  that fits in capitals, whichever look-alikes they have. A common word with no `$` isn't among them.
- The common-word mark is per name, and covers its capitals too, so "ALL" can need a `$` while
  "Allstate" doesn't. A marked name holds other names' capitals back only on a span that is that name
  as it's listed, or a look-alike of it. So with "GAP" marked, "Gap Inc" still tags "GAP INC", and with
  "Ebay" marked, "eBay" still tags "EBAY".

### The symbol list
- A name is on the list once, so it stands for one security. `common_word` has no default.
- A name, or a security of up to 32 bytes, needs a letter or a digit. It can't have a control character,
  or a space or a format character (Unicode's Cf) at either end, and gets a 400 that names the field if
  it does. Other invisible characters are accepted, so a name with U+200B inside it, or with the mark
  U+FE0F at its end, is listed, and doesn't match the plain word.
- A name with `.` or `..` as a part between slashes or backslashes, such as "../A", can only be removed
  by replacing the list.

### Uploads
- Lines end with LF or CR LF, so a short file whose lines end in CR alone is one headline. Blank lines
  and a byte order mark are skipped, and nothing is trimmed. A headline keeps its line's number, and is
  stored even if it has no tags.
- One bad line refuses the whole upload, and so does a file with no headlines. A file with a zero byte,
  as in UTF-16, gets 400 `zero_byte` with the first such line's number. Other control characters are
  kept.
- A second file refuses the upload too. Another part called `file` counts as one if it has any bytes,
  even with no file name. An empty one with no file name is ignored, as are text fields with unknown
  names.
- A source is the feed's own word, of up to 100 bytes, and isn't checked against its key.
- An upload that repeats an `idempotency-key` within a day, under the same feed key, isn't stored
  again, and gets 409 `already_done`, even if its file differs. Without that header, the same file
  makes another batch. One feed key may use 100,000 idempotency keys in a day.
- An upload of 200 KB or more, or that doesn't give its length, waits up to 30 seconds to be read,
  while twelve of the largest may be in memory. So twelve feeds that stall in mid-upload hold back
  other large files, until a minute of silence cuts them off.
- Once it's read, an upload waits up to 45 seconds to be checked, tagged and saved. The densest files
  go one at a time, and ordinary ones of 2 MB two at a time. Those under 200 KB have their own queue.
- An upload that finds no memory left to be saved in gets 503, as one that waits too long does, and the
  log says so. In 1 GB, none in a burst of up to 100 gets a 500 or a 507, unless the list changes or the
  disk is full. A file with a million tags over 50,000 securities is stored in that much, even against
  the costliest list.
- Batches are listed in the order that they were stored, whatever their `time`, and are kept for good.
  Feeds have no quota, so one can fill the disk.

### Filters and watchlists
- A filter goes by the stored tags, and not by the text or today's list. Any text may be looked up,
  and an unknown security just has no headlines. An empty `security` or `watchlist`, or
  `watchlist=false`, filters nothing. Both filters together get 400.
- The page's boxes take a security exactly as it's typed. There "aapl" finds nothing and is added as
  an unlisted security, and " F" finds nothing and is refused.
- A `from` that can't be read gets the first page. A made-up one that has the shape of a reply's `next`
  is taken as a place in `GET /headlines`, and may get no headlines.
- Each analyst and desk account has one watchlist, which is empty at first, and is deleted with the
  account. Its securities are all different, each is one that `POST /symbols` would accept, and they're
  listed in code point order. A bad security, or too many, gets a 400 that names the field, though a
  body of over 64 KiB gets 413.
- A watched security that's unlisted stays on the watchlist, and its stored headlines are still found.

### The page
- Each view opens with its newest 200 headlines, grows to 10,000, and links to its older ones. One with
  no headlines says so, until one comes. A page of older headlines isn't live.
- Adding or removing a security on the page changes only that one, however old the tab is. Adding
  one that's there, or removing one that isn't, changes nothing. A refusal is explained on the page.
- In a tab whose session has ended, each form and link leads to the sign-in form, and so does "Sign
  out". Its open stream may still be told that something changed, but not what, for up to 30 seconds.
- With up to twelve tabs in view in one browser, in any mix of views, each loads, and shows a new
  headline within 3 seconds. Closing one leaves the others behind for 5 seconds at most. They share
  one event stream. A tab that's out of view gets no headlines, and catches up when it's shown.
- A tab fetches 200 rows at a time, so the end of a large batch can take longer than that to show. The
  last of 10,000 headlines takes about 4 seconds with twelve tabs and a 30 ms round trip, and 5 with one
  tab and 100 ms.
- Within 3 seconds of a change to a watchlist, its owner's watchlist tabs in view show what a reload
  would. A change to the symbol list updates their marks in that time too, and leaves their rows.
- If its stream breaks, or a request for rows or marks fails or takes a minute, the page says so, tries
  again after 3 seconds and catches up. It also replaces its stream every 30 seconds, in case that has
  gone silent.

### Accounts
- The desk chooses an analyst's first password. Starting the server with a new `DESK_NAME` adds
  another desk account, and one desk account can't remove another.
- Ten minutes after logging in, the desk has to send its `password` to make a feed's key. There
  may be 100 keys at once.
