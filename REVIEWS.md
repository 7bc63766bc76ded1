# Reviews

## 2027-01-07, at 5508a8e
One bug, which takes a heavy burst of uploads and loses nothing that was acknowledged. No wrong tag,
wrong list, leak or panic was found.

### Bug: in 1 GB, a burst of large uploads gets 507 and 500, instead of waiting its turn
- **Input.** Start with `STET_MEMORY=1G`, on four cores. Put the list of the ticket's case 7, as
  `most_tags_and_securities` in test/memory.py builds it, and don't change it again. Send that
  function's file from 16 connections at once.
- **Right answer.** 201 for each. README.md asks for more than 1 GB only if the list changes during
  the uploads, and sets no limit on feeds. NOTES.md says that two large uploads are handled at a time
  while "the others wait their turn", and that such a file is stored in 1 GB.
- **What it did.** In five of six bursts, 1 to 6 uploads weren't stored. They got 507 `over_memory`
  ("ask for less at a time") or 500 `unsure` ("it may have been done"). The bursts took about 10
  seconds, so this isn't the time limit. Sent again alone, each failed upload that was retried got
  201, and was stored once.
- **How far it goes.** With 12 at once, two of five bursts had a 507. Bursts of up to 10 passed, as did
  40 uploads in a row, and 16 at once in 1.5 GB. Ordinary files need a larger burst: with 1.8 MB, two
  tags to a line and 50,000 names, 60 at once passed, and 25 of 100 got 500 or 503. It's older than
  capitals: against a list of just "A", the previous release also failed at 30 dense files at once.

### For the owner to decide
Each was seen. The first five follow from rules in README.md or NOTES.md.
- **Capitals tag ordinary words.** "Target" tags "PRICE TARGET CUT", and "Gap" tags "TRADE GAP WIDENS"
  even with "GAP" marked as a common word. This is NOTES.md's open question.
- **A currency sign counts as a cashtag.** With M marked as a common word, "Sales (US$M)" is tagged M.
- **Some real spellings get no tag, with no warning.** "Türkiye" misses "TÜRKİYE", and "Ελλάς" misses
  "ΕΛΛΑΣ", which is how those languages write capitals. "Nestlé" misses the same word with a combining
  accent. "Apple" misses "苹果Apple发布". A name pasted with U+FE0F at its end is listed, and misses the
  plain word.
- **A short file whose lines end in CR alone** gets 201, and is stored as one headline.
- **An unmarked one-letter ticker** tags "U.S.".
- **A second file that has no file name is dropped.** Beside a proper `file`, a second part called
  `file` with no `filename`, or an empty one, gets 201 and its headlines aren't stored. A second file
  with a name is refused.
- **The 2 MB counts the whole form,** so 2,000 headlines of 999 bytes get 413.
- **An upload waits 30 seconds at most.** With memory to spare, 8 of 60 dense files at once got 503,
  and weren't stored. Feeds have to retry, which README.md doesn't tell them.

Two harmless departures from NOTES.md: a made-up `from` that has the right shape, such as 32 zeros and
"-1", gets an empty list from `GET /headlines` and not the first page. And a name with `..` between
backslashes can't be deleted by itself, as NOTES.md says only of slashes.

### What was tried, and was right
- 6,000 random headlines over 150 lists against a separate model, mixing capitals, look-alikes,
  cashtags and ties. All 1,499 characters outside ASCII that change in capitals in Unicode 14.
- Odd times, sources, line endings, transfer encodings and repeated fields. Securities with `&`, `+`,
  `#`, `%`, `/` and HTML, followed through the page's links. Odd names added and deleted.
- Fifteen routes as a stranger, a feed, an analyst and the desk. A form from another site. An analyst
  removed and added again. 220 additions to one watchlist, 20 at a time.
- One idempotency key sent eight times at once, after a refusal and after a restart. Four kills during
  six feeds' uploads, after which all 1,281 acknowledged batches were whole, and watchlists of 1 to 200
  securities paged to just the right headlines.
- Case 7's batches stored by the release before the filters, and then indexed by this one in 1 GB. The
  largest replies, read during a dense upload.

The page's script was only read, and wasn't run. A full or failing disk wasn't tried.

## 2027-01-07, at 13cb5fe
A second look at the same code, where the first didn't go: the page's script, the disk, sessions, and
changes during other work. One new bug, which delays headlines on the page and loses none. The bug
above wasn't tried again.

### Bug: a watchlist's tab gets no headlines while the desk adds symbols one by one, and says "Live"
- **Input.** The list has Ford (F) and 4,999 other symbols, and ann's watchlist is just F. She has `/`,
  `/?security=F` and `/?watchlist=true` in view, running the page's script in test/tab.mjs at normal
  speed, with 30 ms added to each request. A script of the desk's adds N0, N1, N2 and so on by
  `POST /symbols`, with 20 ms between them, for 70 seconds. After the first second, a feed uploads
  "Ford recalls trucks".
- **Right answer.** All three tabs show it within 3 seconds, as NOTES.md says of "any mix of views".
  None of the new symbols is on her watchlist, and `GET /headlines?watchlist=true` has it at once.
- **What it did.** The other two tabs showed it in 0.03 seconds. The watchlist's took 69 seconds, until
  just after the desk's script ended. It said "Live" throughout, so ann would think there was no news.
- **How far it goes.** It lasted as long as the desk's script in all five runs where symbols were added
  faster than the tab's round trip. One had a list of just Ford to begin with, and one had only 2 ms
  added. With no delay added and 40,000 symbols, the headline took 2.7 and 7.2 seconds. Five new
  symbols a second did no harm, nor did sending symbols again unchanged.

### For the owner to decide
Each was seen.
- **The end of a large batch can take over 3 seconds to show.** The last of 10,000 headlines took 4.2
  seconds with twelve tabs and a 30 ms round trip, and 5.3 with one tab and 100 ms. With no delay
  added, twelve tabs took 1 second. NOTES.md's 3 seconds names no batch size or network.
- **A journal that's cut short after a crash is taken for an unfinished write.** After `kill -9` and
  cutting `state.1` to half its contents, as a broken copy might, the server started with 14 of 30
  acknowledged batches. Its log said only that some incomplete bytes were removed. After a clean stop,
  it refuses such a file. This is the store's way, and README.md doesn't say how to take a backup.
- **Serving other machines takes a setting that README.md doesn't give.** With `HOSTS=desk.example.com`
  the server won't start until `STET_BEHIND_PROXY` is set. Its error does say so.
- **Names in links and addresses are tagged,** as in "https://x.com/Ford/Apple" and "a@Ford.com".
- **"Sign out" in a tab whose session has ended shows raw JSON,** a 401 `bad_key`, and no sign-in form.

### What was tried, and was right
- Writes that fail, by three limits on file size. Uploads got 507, reads went on, and each retry was
  stored once, with no restart. A table file or the journal halved, removed or with one bit changed,
  after a clean stop: the server refused to start, or the read got 500 `damaged`.
- A second server on the same data, which is refused, and data reached through a link.
- A form cut at every byte, connections that end early, a form inside the file, a file that has the
  form's boundary, gzip, and byte order marks in later lines.
- While large uploads waited: a revoked key (401), SIGTERM (all eight stored), and feeds that hung up
  and retried (each stored once). Two feeds with the same idempotency key.
- Signing out and changing a password. The old sessions read nothing more, though an open stream
  still got a bare `changed`.
- In 1 GB: 210 files like case 7's in a row, to 3.7 GB of data, and then a restart. 64 files of 185 KB
  at once. 60 feeds at once, while a list of 45,000 changed ten times a second.
- Full-size Cyrillic and Chinese lists and files, which took about a second. The slowest file that I
  could contrive took 25 seconds: 2 MB of "a.a.a.", against 199 names that are pieces of that.

A real browser and a disk that's really full weren't tried.
