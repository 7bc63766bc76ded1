# Reviews

## 2027-01-07, at 5508a8e
One bug, which takes a heavy burst of uploads and loses nothing that was acknowledged. No wrong tag,
wrong list, leak or panic was found.

### Bug: in 1 GB, a burst of large uploads gets 507 and 500, instead of waiting its turn
- **Input.** Start with `STET_MEMORY=1G`, on four cores. Put the list of the ticket's case 7, as
  `most_tags_and_securities` in test/memory.py builds it, and don't change it again. Send that
  function's file from 16 connections at once.
- **Right answer.** 201 for each. README.md asks for more than 1 GB only if the list changes during
  the uploads, and sets no limit on feeds. NOTES.md says that two large uploads are handled at a time
  while "the others wait their turn", and that such a file is stored in 1 GB.
- **What it did.** In five of six bursts, 1 to 6 uploads weren't stored. They got 507 `over_memory`
  ("ask for less at a time") or 500 `unsure` ("it may have been done"). The bursts took about 10
  seconds, so this isn't the time limit. Sent again alone, each failed upload that was retried got
  201, and was stored once.
- **How far it goes.** With 12 at once, two of five bursts had a 507. Bursts of up to 10 passed, as did
  40 uploads in a row, and 16 at once in 1.5 GB. Ordinary files need a larger burst: with 1.8 MB, two
  tags to a line and 50,000 names, 60 at once passed, and 25 of 100 got 500 or 503. It's older than
  capitals: against a list of just "A", the previous release also failed at 30 dense files at once.

### For the owner to decide
Each was seen. The first five follow from rules in README.md or NOTES.md.
- **Capitals tag ordinary words.** "Target" tags "PRICE TARGET CUT", and "Gap" tags "TRADE GAP WIDENS"
  even with "GAP" marked as a common word. This is NOTES.md's open question.
- **A currency sign counts as a cashtag.** With M marked as a common word, "Sales (US$M)" is tagged M.
- **Some real spellings get no tag, with no warning.** "Türkiye" misses "TÜRKİYE", and "Ελλάς" misses
  "ΕΛΛΑΣ", which is how those languages write capitals. "Nestlé" misses the same word with a combining
  accent. "Apple" misses "苹果Apple发布". A name pasted with U+FE0F at its end is listed, and misses the
  plain word.
- **A short file whose lines end in CR alone** gets 201, and is stored as one headline.
- **An unmarked one-letter ticker** tags "U.S.".
- **A second file that has no file name is dropped.** Beside a proper `file`, a second part called
  `file` with no `filename`, or an empty one, gets 201 and its headlines aren't stored. A second file
  with a name is refused.
- **The 2 MB counts the whole form,** so 2,000 headlines of 999 bytes get 413.
- **An upload waits 30 seconds at most.** With memory to spare, 8 of 60 dense files at once got 503,
  and weren't stored. Feeds have to retry, which README.md doesn't tell them.

Two harmless departures from NOTES.md: a made-up `from` that has the right shape, such as 32 zeros and
"-1", gets an empty list from `GET /headlines` and not the first page. And a name with `..` between
backslashes can't be deleted by itself, as NOTES.md says only of slashes.

### What was tried, and was right
- 6,000 random headlines over 150 lists against a separate model, mixing capitals, look-alikes,
  cashtags and ties. All 1,499 characters outside ASCII that change in capitals in Unicode 14.
- Odd times, sources, line endings, transfer encodings and repeated fields. Securities with `&`, `+`,
  `#`, `%`, `/` and HTML, followed through the page's links. Odd names added and deleted.
- Fifteen routes as a stranger, a feed, an analyst and the desk. A form from another site. An analyst
  removed and added again. 220 additions to one watchlist, 20 at a time.
- One idempotency key sent eight times at once, after a refusal and after a restart. Four kills during
  six feeds' uploads, after which all 1,281 acknowledged batches were whole, and watchlists of 1 to 200
  securities paged to just the right headlines.
- Case 7's batches stored by the release before the filters, and then indexed by this one in 1 GB. The
  largest replies, read during a dense upload.

The page's script was only read, and wasn't run. A full or failing disk wasn't tried.
