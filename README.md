# Headline Ticker Tagger

An HTTP service that tags headlines with the securities that they mention. The desk keeps a list of
symbols, feeds upload files of headlines, and analysts watch the tags appear on the page at `/`.

## Running it

    stet build
    DESK_NAME=desk DESK_PASSWORD='a long password' tmp/main

That adds the desk's account on the first start. It listens on `HOST` (127.0.0.1) and `PORT` (8080),
and stores its data in the folder `DATA` (data). In another terminal, as the desk:

    curl -c /tmp/desk 127.0.0.1:8080/login --json '{"name": "desk", "password": "a long password"}'
    curl -b /tmp/desk -X PUT 127.0.0.1:8080/symbols --json '{"symbols": [
      {"name": "Apple", "security": "AAPL", "common_word": false},
      {"name": "Apple Hospitality", "security": "APLE", "common_word": false},
      {"name": "ALL", "security": "ALL", "common_word": true}]}'
    curl -b /tmp/desk 127.0.0.1:8080/people --json '{"name": "ann", "password": "her first password"}'
    curl -b /tmp/desk 127.0.0.1:8080/feed-keys --json '{"label": "wire"}'

Sign in as ann at http://127.0.0.1:8080. Then upload as a feed, with `KEY` set to the last reply's
`key`, and read the batch back, with `ID` set to the upload's `id`:

    printf 'ALL eyes on Apple Hospitality as $ALL slips\n' > /tmp/batch.txt
    curl -H "Authorization: Bearer $KEY" 127.0.0.1:8080/batches \
      -F source=wire -F time=2027-01-07T09:30:00Z -F file=@/tmp/batch.txt
    curl -b /tmp/desk 127.0.0.1:8080/batches/$ID

Its tags are `{"start":12,"end":29,"security":"APLE"}` and `{"start":34,"end":37,"security":"ALL"}`.
Offsets count Unicode code points, `end` is exclusive, and a cashtag sign is outside its tag.

## Routes

| Who | Route | What it does |
|-|-|-|
| A feed | `POST /batches` | Tags and stores a UTF-8 `file` with a headline on each line, from `source` at `time` (RFC 3339) |
| Analysts and the desk | `GET /` | The page, with the newest headline first |
| | `GET /events`, `GET /rows?after=` | A server-sent `changed` event when batches are stored, and the rows of HTML that the page then adds |
| | `GET /batches`, `GET /batches/:id` | The batches, newest first, and one batch's headlines. Pass `limit`, and a reply's `next` as `from` |
| | `GET /symbols` | The symbol list |
| | `POST /login`, `/logout`, `/password` | Sessions are cookies. `/password` takes `old_password` and `password` |
| The desk | `PUT /symbols` | Replaces the list |
| | `POST /symbols`, `DELETE /symbols/:name` | Adds or replaces one symbol, or removes it |
| | `GET` and `POST /people`, `DELETE /people/:id` | Lists, adds and removes analysts |
| | `GET` and `POST /feed-keys`, `DELETE /feed-keys/:id` | Lists, makes and revokes the feeds' keys |

An upload may have 2 MB and 10,000 headlines, of 1,000 bytes each. The list may have 50,000 symbols,
whose names have 100 bytes each and 500,000 in all. At those sizes, allow about 1 GB of memory.

## What's proved, and what isn't

**Proved** of the tagger (src/tagging.stet and src/spans.stet), for every headline and list:
- It returns the headline's text unchanged, and every tag lies within it.
- No two tags overlap, and none begins or ends inside a word. Which characters make up a word is
  only tested.
- A symbol that's marked as a common word is tagged only straight after a `$`.
- Of the names that were found at word boundaries, with a `$` if they need one, each is tagged or
  else overlaps a tag that's longer, or as long and starts no later. Finding them is only tested,
  against a slow model.

**Checked at run time:** that each tag covers its symbol's name, that only the desk changes the
list, and that a batch is stored whole and never changed.

**Only tested:** reading uploads, tagging with the current list, who may use each route, surviving
crashes and a failing disk, the page's HTML, and that an open page is sent each headline once and in
order.

**Not tested:** src/page/live.js, the page's short script, has never been run. The tests make the
same calls in its place.
