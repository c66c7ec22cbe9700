// What one pass has read from the two feeds.
import ./exchange { Response }
import ./register { Event }
import ./service { Batch }

pub data News { events: Batch<Event>, responses: Batch<Response> }

// Each service's time when it said that it had no more.
pub data Ends { register: Moment, exchange: Moment }

// It's none unless both feeds were read to their ends.
pub fn News.ends(self) -> Ends? {
  Ends { register: try @events.complete_as_of, exchange: try @responses.complete_as_of }
}

// The time by either service whose feed was read to its end.
pub fn News.now(self) -> Moment? { @events.complete_as_of else @responses.complete_as_of }

pub spec fn has_both_ends(news: News) -> Bool {
  news.events.complete_as_of is not none and news.responses.complete_as_of is not none
}
