// The start of a run, which lasts until one of its passes has read both feeds to their ends.
import ./news { News, has_both_ends }

pub type Stage =
  // There's no docket, and the user didn't ask for a rebuild. Nothing is saved, sent or reported.
  | no_docket
  // The docket may be older than what the register holds, so nothing is reported.
  | catching_up
  | caught_up

// There's no docket, and one that's rebuilt from these feeds could be wrong.
pub data LostDocket {}

// The stage that a run is in once it has taken this news.
pub fn Stage.after(self, news: News) -> Stage {
  if news.ends() is none { return self }
  if self is :no_docket and has_history(news) { fail LostDocket {} }
  :caught_up
}

// What a response or a `refer` came to depends on the config at the time, which the feeds don't
// have.
fn has_history(news: News) -> Bool {
  not news.responses.items.is_empty() or news.events.items.any(event => event.change is :refer(_))
}

pub spec fn is_fresh_start(news: News) -> Bool {
  has_both_ends(news)
    and news.responses.items.is_empty()
    and every event in news.events.items { event.change is not :refer(_) }
}
