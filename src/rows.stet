// A stored headline as a row of the desk's page.
import markup
import time
import ./code_points { text_of }
import ./headlines { Headline, HeadlineKey }
import ./state { State }

pub fn render(state: State, key: HeadlineKey, headline: Headline) -> Html {
  batch = state.batches.get(key.0) else panic("a headline is stored with its batch")
  var securities: Html = ""
  for security in Set.of(headline.tags.map(tag => tag.security)) {
    securities.add("{link(security)} ")
  }

  """
    <tr id="{headlines.position(key)}"><td class="time">{clock_text(batch.time)}</td><td>{batch.source}</td>
    <td class="headline">{marked(headline)}</td><td class="securities">{securities}</td></tr>
    """
}

// Returns the security's name, as a link to its own view.
pub fn link(security: Str) -> Html { "<a href=\"/?security={security}\">{security}</a>" }

// Returns a time such as "2027-01-07 14:30:00", in UTC.
fn clock_text(moment: Moment) -> Text { time.format(moment).first_bytes(19).replace("T", " ") }

// Returns the headline's text, with each tag highlighted.
fn marked(headline: Headline) -> Html {
  chars = headline.text.char_list()
  var html: Html = "", done: Size = 0
  for tag in headline.tags {
    (plain, name) = (text_of(chars[done..tag.start]), text_of(chars[tag.start..tag.end]))
    html.add("{plain}<mark title=\"{tag.security}\">{name}</mark>")
    done = tag.end
  }

  html.add("{text_of(chars[done..])}")
  html
}
