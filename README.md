# Headline Ticker Tagger

This HTTP service tags news headlines with the securities that they mention, for a market desk. The desk
keeps a list of symbols, each of which is a name to look for and the security that it stands for. News
feeds upload files of headlines, and the service tags and stores each file as a batch. Analysts watch
the tagged headlines arrive on a web page, for every security or just those that they follow.

## Tagging your first headline

Build the server and start it. The first start adds the desk's account.

    stet build
    DESK_NAME=desk DESK_PASSWORD='a long password' tmp/main

It listens at http://127.0.0.1:8080, and stores its data in the folder `data`. You can change those with
`HOST`, `PORT` and `DATA`.

Run the rest in another terminal, with `curl` and `jq`. As the desk, log in, set the symbol list, add an
analyst, and make a key for a feed:

    curl -s -c /tmp/desk 127.0.0.1:8080/login --json '{"name": "desk", "password": "a long password"}'
    curl -s -b /tmp/desk -X PUT 127.0.0.1:8080/symbols --json '{"symbols": [
      {"name": "Apple", "security": "AAPL", "common_word": false},
      {"name": "Apple Hospitality", "security": "APLE", "common_word": false},
      {"name": "ALL", "security": "ALL", "common_word": true}]}'
    curl -s -b /tmp/desk 127.0.0.1:8080/people --json '{"name": "ann", "password": "her first password"}'
    key=$(curl -s -b /tmp/desk 127.0.0.1:8080/feed-keys --json '{"label": "wire"}' | jq -r .key)

To watch the headline arrive, open http://127.0.0.1:8080 and sign in as ann. Then upload a file as the
feed, and read its tags back:

    echo 'ALL eyes on Apple Hospitality as $ALL slips' > /tmp/batch.txt
    id=$(curl -s -H "Authorization: Bearer $key" 127.0.0.1:8080/batches \
      -F source=wire -F time=2027-01-07T09:30:00Z -F file=@/tmp/batch.txt | jq -r .id)
    curl -s -b /tmp/desk "127.0.0.1:8080/batches/$id" | jq -c '.headlines[0].tags'

That prints `[{"start":12,"end":29,"security":"APLE"},{"start":34,"end":37,"security":"ALL"}]`. "Apple
Hospitality" beats "Apple" because it's longer. "ALL" is marked as a common word, so it's only tagged
after a `$`, the cashtag sign. Offsets count Unicode code points, `end` is exclusive, and the `$` is
outside its tag.

## Following securities

An analyst can look a security up, or put some on a watchlist and list their headlines:

    curl -s -c /tmp/ann 127.0.0.1:8080/login --json '{"name": "ann", "password": "her first password"}'
    curl -s -b /tmp/ann '127.0.0.1:8080/headlines?security=APLE'
    curl -s -b /tmp/ann -X PUT 127.0.0.1:8080/watchlist --json '{"securities": ["ALL", "APPL"]}'
    curl -s -b /tmp/ann '127.0.0.1:8080/headlines?watchlist=true&limit=20'

The watchlist comes back as `{"securities":["ALL","APPL"],"unlisted":["APPL"]}`, since no symbol stands
for that typo. A list of headlines is `{"headlines":[…],"next":…}`, and each has its `batch`, `source`,
`time`, `line`, `text` and `tags`. A security has to be spelled exactly, and escaped in a URL, as in
`BF%2FB`.

The page has the same views, at `/?security=APLE` and `/?watchlist=true`. The second has forms to
add and remove securities.

## Keeping the symbol list

A change to the list applies to the next upload. Stored batches keep the tags that they got on arrival.

Curly and plain apostrophes match each other, and so do no-break and plain spaces and hyphens. These are
called look-alikes, and they mean that one spelling of "McDonald's" is enough.

A name also matches when it's written wholly in capitals, whether or not the rest of the headline is,
so "Nestlé" tags "NESTLÉ". No other change of case matches, so "Ford" doesn't tag "ford" or "FOrd", and
"CAT" doesn't tag "Cat".

A name that's also an ordinary word matches in capitals too, so "Target" tags "PRICE TARGET CUT". To
stop that, add "TARGET" and mark it as a common word. "Target cuts prices" and "$TARGET falls" are still
tagged.

Mark one-letter tickers as common words. A dot or an apostrophe ends a word, so otherwise "U.S." is
tagged with U and S, and "DON'T" with T.

The tagger goes by spelling alone, and knows nothing of what the words mean:
- Any `$` counts as a cashtag sign, so "Sales (US$M)" is tagged M even if that's a common word.
- Names in links and addresses are tagged, as in "x.com/Ford/Apple" and "a@Ford.com".
- Capitals don't follow a language's own habits, so "Türkiye" misses "TÜRKİYE", and "Ελλάς" misses
  "ΕΛΛΑΣ". "Nestlé" also misses the same word with a combining accent. Nothing warns of these, so list
  each such spelling as a name of its own.

## Routes

| Who | Route | What it does |
|-|-|-|
| A feed | `POST /batches` | Tags and stores a UTF-8 `file` with a headline on each line, from `source` at `time` (RFC 3339) |
| Analysts and the desk | `GET /` | The page, with the newest headline first. Pass `security`, or `watchlist=true` |
| | `GET /events`, `GET /rows?after=` | A server-sent `changed` event when batches are stored, or the symbols or your watchlist change, and the rows of HTML that the page then adds |
| | `GET /panel?version=` | The HTML that names your watchlist's securities on the page, if it has changed |
| | `GET /headlines` | The headlines, newest first. Pass `security` or `watchlist=true`, and `limit` and `from` as for batches |
| | `GET` and `PUT /watchlist` | Reads or replaces your own watchlist, of up to 200 securities |
| | `POST /watchlist/add`, `/watchlist/remove` | The page's forms, which each take one `security` |
| | `GET /batches`, `GET /batches/:id` | The batches, newest first, and one batch's headlines. Pass `limit`, and a reply's `next` as `from` |
| | `GET /symbols` | The symbol list |
| | `POST /login`, `/logout`, `/password` | Sessions are cookies. `/password` takes `old_password` and `password` |
| The desk | `PUT /symbols` | Replaces the list |
| | `POST /symbols`, `DELETE /symbols/:name` | Adds or replaces one symbol, or removes it |
| | `GET` and `POST /people`, `DELETE /people/:id` | Lists, adds and removes analysts |
| | `GET` and `POST /feed-keys`, `DELETE /feed-keys/:id` | Lists, makes and revokes the feeds' keys |

A name has to be escaped in `DELETE /symbols/:name`, so "BRK/B" is removed at `/symbols/BRK%2FB`.

## Limits

An upload may have 10,000 headlines of 1,000 bytes each, and 2 MB in all. The 2 MB counts the whole
form, so 2,000 headlines of 999 bytes get 413. The list may have 50,000 symbols, whose names have 100
bytes each and 500,000 in all.

At those sizes, allow at least 1 GB of memory. Allow 1.5 GB if such a list changes while feeds are
sending such files. Otherwise an upload may get a 500, a 503 or a 507. It also gets 507 if the disk
is full.

In 1 GB, up to 100 uploads may arrive at once, and they wait their turn. One that can't get through in
time gets 503, and nothing of it is stored, while the others go on. **A feed should send an upload again
after a 503,** and may use the same `idempotency-key`. It should allow 105 seconds for a reply. The
slowest file that's known, 2 MB of "a.a.a." against 199 names that are pieces of it, takes about 25
seconds by itself.

## Serving other machines

To serve under a host name, give that name in `HOSTS`, and set `STET_BEHIND_PROXY` too, or the server
won't start. Behind a proxy that handles TLS, use `HOSTS=desk.example.com STET_BEHIND_PROXY=https`. For
plain HTTP, which sends passwords and sessions unencrypted, the value is `http` behind a proxy, and
`none` without one. If the proxy or the callers are on other machines, also set `HOST` to an address
that they can reach.

## Backing up and restoring

1. Stop the server with SIGTERM, and wait until it has ended.
2. Copy its data folder whole, as in `cp -a data data-backup`, and start the server again.
3. To restore, copy that folder back, or to a new place that you name in `DATA`, and start the server.
   It has the same symbols, batches, accounts and watchlists, and the feeds' keys still work.

Only copy the folder after a clean stop, since the server can then tell if a file was cut short. It
refuses to start on such a copy, or answers 500 `damaged` for what it can't read. **After a crash, a copy
that's cut short can start with batches missing,** and the log only says that some incomplete bytes were
removed. So after a crash, start the server and stop it again before you copy. Only one server can use a
folder at a time.

## Older data

Data from an earlier release opens, and its batches keep the tags that they had. If that release had no
filters, the first start indexes its headlines, so that the filters find them too. The server serves
nobody until that's done, which takes about 15 seconds for a million. Back the data up first, since that
release won't open it afterward. A symbol that was stored with an invisible format character at an end
still works and can be deleted, but a `PUT /symbols` that sends it back is refused.

## What's proved, and what's only tested

A desk can rely on these four things, which `stet prove` shows for every input:
- **The tags follow the list that the tagger was given.** Each covers a listed name, and no two
  overlap. A name that stands as whole words is only passed over if it's a common word with no `$`, or
  for a match that's longer, or as long and no later.
- **No line of an accepted file is dropped or changed,** unless it's blank.
- **A batch is stored whole, and no route edits or removes it.**
- **Only the desk changes the symbol list, only a feed adds a batch, and only its owner changes a
  watchlist,** until their account is removed.

That batches survive a crash, that open pages keep up, and that large uploads fit in memory are only
tested, by `stet test --scripts`. So is that each route hands the right request to the proved code, and
sends back its answer. The proofs also rely on the claims of Stet's libraries, and take the store's word
for how its tables behave.

The rest of this page says just where each proof stops. Its numbers are those of the rules in NOTES.md.

### The tags (rules 1 to 4 and 8)

These are proved in src/tagging.stet, for every headline and every list that has been compiled:
- Every tag covers just a listed name, as it's listed or wholly in capitals, or a look-alike of either,
  and has its security. If the symbol is marked as a common word, the tag comes straight after a `$`.
- No name is missed. Wherever a listed name occurs in any of those ways, at word boundaries and with a
  `$` if it needs one, it's tagged or else overlaps a tag that's longer, or as long and starts no later.
  That leaves out a name's capitals where they're listed as a common word.
- A word that's listed only as a common word is never a tag by itself without a `$`, whatever else is
  on the list.
- No two tags overlap, and none begins or ends inside a word.
- Where several names may be tagged on one span, the headline's own spelling wins, or else the first
  on the list that fits without being put in capitals, or else the first that needs it.
- The look-alikes are just the three groups in NOTES.md, and swapping them in a headline never
  changes which spans are tagged.
- Tagging never panics, it returns the headline's text unchanged, and every tag lies within it.

In ASCII, it's proved that a word's characters are the letters, the digits and `_`, and that capitals
change just a to z, into A to Z. What counts as a word in other text, with its accents, joiners and
emoji, is only tested. Other characters' capitals are only proved to keep a name's length, so it's only
tested that "Nestlé" matches "NESTLÉ", or that a name with a curly apostrophe matches in capitals. It's
also only tested that a list within the limits compiles and fits in memory, and that matching capitals
makes no difference to a headline that has no name in capitals.

### Uploads (rules 4 and 5)

These are proved:
- Each line that isn't blank becomes a headline, once, in order and unchanged. It's tagged, and stored
  under its line's number.
- A UTF-8 file passes the check of its lines exactly when it has 1 to 10,000 headlines of up to 1,000
  bytes, and no zero byte. Its upload can still fail, if it's over 2 MB with its fields, or the server
  runs short of memory or time.
- A form is refused if it has a second file, or bytes in another part called `file`.
- The tagger is built from every stored symbol.

It's only tested that a symbol is stored as the desk sent it, and that an upload gets the tagger for the
latest list. So are `source`, `time`, and which error a refused file gets.

### Filters (rule 10)

These are proved of the index in src/headline_index.stet:
- Storing a batch puts each of its tags in the index. Indexing a batch adds nothing but its tags, and
  leaves the other batches' entries alone.
- A search gives only headlines that the index has for one of its securities, once each and in order.

That a search misses none, and keeps to its page, is only tested, against a model that reads every
headline. So is that all older data is indexed, whatever fails.

### Watchlists (rules 9 and 11)

These are proved:
- A change leaves just the securities that were asked for, in order and without repeats. Adding or
  removing one leaves the others as they were.
- A change with valid securities is refused exactly when it would leave over 200, and then changes
  nothing.
- Reading a watchlist for a signed-in person gives their own.
- The unlisted securities are just those that no symbol stands for.

It's only tested that nobody else can tell what's in a watchlist or that it changed, that it outlasts a
restart, and that it's deleted with its account.

### Who changes and reads the data (rules 5, 7 and 11)

These are proved in src/state.stet of every route, including any that's added later. The store also
checks each of them at every change.
- A watchlist is only changed on its owner's behalf: by them, or when their account is removed.
- Only the desk changes the symbol list, and only a feed adds a batch. For a feed, that holds because
  the route checks its caller on every call.
- A batch is stored in one change with as many headlines as it says it has. None is added later, and
  no stored batch or headline is edited or removed.
- Each headline that's stored has tags that lie within its text and don't overlap.

It's also proved that the usual ways to read the stored data, `database.read` and `database.state`, are
only used for someone who's signed in and isn't a feed (src/main.stet, src/readers.stet). That leaves
out what's read while saving a change, building the tagger, telling pages of changes, or looking for
older data to index.

These proofs trust the library's sign-in about who the caller is, and take a caller whose id begins
with `key:` for a feed. Who can get an account, the desk's role or a feed's key is only tested.

Two rules aren't proved, but are checked at every change. The symbol list has to be within its limits,
and a new batch's id has to be greater than every stored one, which rule 6 rests on.

### What else is only tested

- An acknowledged batch survives crashes, power cuts and a failing disk, and whatever fails, an upload
  that got 503 isn't stored (rule 5). A copy of the data folder works as a backup (test/backup.py).
- Files with a million tags are stored in 1 GB, against the costliest lists, and sixteen at once
  (test/memory.py).
- In a burst of 100, each upload gets 201 and is stored, or gets 503 and isn't. That test takes minutes,
  so run slow/bursts.py by hand.
- A filter's first hundred headlines come within a quarter of a second, with a million stored
  (test/filters.py).
- An open page gets each headline once and in order (rule 6), while uploads race or fail, and when the
  clock has been set back.
- The page's script keeps up. test/live_page.sh runs it against the built server, with replies that are
  late, lost or wrong, streams that go silent, and a server that's killed. It also runs dozens of tabs on
  six connections, while they're hidden, shown, closed or crash, and a mix of views while the
  watchlist changes or the desk keeps editing its list. It needs Node 20, as `nodejs` or in `NODE`, and
  is skipped without it.
- Each route refuses those who may not use it, and a guest or a feed can't tell what's on the list or
  that another feed has uploaded (rule 7).
- Bad names and securities are refused, and a refused file or symbol changes nothing (rule 9).
- Each of the page's forms and links leads to the sign-in form once a session has ended.
- The JSON and the HTML are as they're described here.

The page isn't tested in a real browser. test/tab.mjs stands in for the document, the event stream, the
six connections and the messages between tabs. Serving behind a proxy has no test either.
