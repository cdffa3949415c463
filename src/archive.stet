// What any caller may read: the records that have been published.
import ./news
import ./refusal { Refusal }
import ./state { Publication, State }

const page_size = 20

// Lists the newest records, or the newest that come before this number.
pub fn list(state: State, before: Int?) -> Text {
  page = state.publications.all().before(before).reversed().limit(page_size).to_list()
  (oldest, _) = page.last() else return news.no_records
  lines = page.map(((number, publication)) => heading(number, publication)).join("")
  if oldest == 1 { lines } else { lines + news.offer_older_records(oldest) }
}

pub fn read(state: State, number: Int) -> Text fails Refusal {
  publication = state.publications.get(number) else fail Refusal.no_such_record
  heading(number, publication) + news.quote(publication.text)
}

fn heading(number: Int, publication: Publication) -> Text {
  news.record_heading(number, publication.at, publication.question)
}
