import ./symbols { Security }

// With only a few, headlines often share them. One's name begins with another's.
table Ticker | security: Str {
  ford       | "F"
  fedex      | "FDX"
  apple      | "AAPL"
}

// A batch's headlines, each as the securities of its tags.
type Tagged = List<List<Ticker>>

type Few = Int where 0 <= it <= 9

fn headline(tickers: [Ticker]) -> Headline {
  tags = tickers.map(ticker => {
    Tag { start: 0, end: 1, security: Security.of(ticker.security) else panic("that's a security") }
  })

  Headline { text: "x", tags }
}

fn batch_id(number: Int) -> Text { number.zero_pad(32) }

// The lines and the batches have odd numbers, so that a bound may fall between two of them.
fn index_of(batches: [Tagged]) -> HeadlineIndex {
  var index = HeadlineIndex()
  for i, batch in batches {
    lines = List.filled_by(batch.size, j => (2 * j + 1, headline(batch[j])))
    index.add_batch(batch_id(2 * i + 1), lines)
  }

  index
}

// The slow model, which reads every headline.
fn scan(batches: [Tagged], wanted: [Ticker], search: Search) -> List<HeadlineKey> {
  var found = List<HeadlineKey>()
  for i, batch in batches {
    for j, tickers in batch {
      key = (batch_id(2 * i + 1), 2 * j + 1)
      if search.after is some(bound) and key <= bound { continue }
      if search.before is some(bound) and key >= bound { continue }
      if tickers.any(ticker => wanted.has(ticker)) { found.push(key) }
    }
  }

  if search.order is :newest_first { found.reverse() }
  copy found.first_items(search.count)
}

test "the index finds what reading every headline would" (
  batches: List<Tagged>,
  wanted: List<Ticker>,
  after: (Few, Few)?,
  before: (Few, Few)?,
) {
  index = index_of(batches)
  for order in Order.all {
    for count in [0, 1, 2, 3, 7, 1_000] {
      search = Search {
        order,
        count,
        after: after.map(((batch, line)) => (batch_id(batch), line)),
        before: before.map(((batch, line)) => (batch_id(batch), line)),
      }

      expect index.find(wanted.map(ticker => copy ticker.security), search)
        == scan(batches, wanted, search)
    }
  }
}
