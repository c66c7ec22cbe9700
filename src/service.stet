// What the register and the exchange have in common: how they're called, and a numbered feed.
import error
import json { Json }
import tasks
import web

pub const call_timeout = 10s

// Every call in the protocol is safe to repeat. One that still fails is made again in the next
// pass.
pub fn with_retries(take api: web.Client) -> web.Client {
  web.Client {
    ..api,
    timeout: call_timeout,
    retry: web.Retry { max_attempts: 3, first_delay: 500ms, time_limit: 40s },
  }
}

pub trait FeedItem {
  from_json(text: Str) -> Self fails json.Error
  position(self) -> Int
}

data Page<T> { items: List<T>, has_more: Bool, as_of: Moment }

Page<T: Json> is Json

// `complete_as_of` is the service's time when it had no more to give. It's none if reading failed
// first, and `items` then has the ones that did come.
pub data Batch<T> { items: List<T>, complete_as_of: Moment? }

// Reads everything that's numbered above `after`. `name` is the service's, for the log.
pub fn read_feed<T: Owned + FeedItem>(api: web.Client, name: Str, after: Int) -> Batch<T> {
  // A feed only counts as read to its end if the service said that it had no more.
  claim if result.complete_as_of is some(time) {
    any read_page<T>(_, _) returned page { not page.has_more and page.as_of == time }
  }

  var items = List<T>()
  loop {
    page = read_page<T>(api, items.last()?.position() else after) catch e {
      if not tasks.is_canceled() { Log.line("can't read from the {name}: {e}") }
      return Batch { items, complete_as_of: none }
    }

    Page { items: more, has_more, as_of } = take page
    items.append(more)
    if not has_more { return Batch { items, complete_as_of: as_of } }
  }
}

fn read_page<T: Owned + FeedItem>(api: web.Client, after: Int) -> Page<T> {
  page = api.get_json<Page<json.RawJson>>("/feed?after={after}")
  if page.has_more and page.items.is_empty() { fail error.other("it has more, but sent nothing") }

  items = page.items.map(item => T.from_json(item.text()))
  var previous = after
  for item in items {
    if item.position() <= previous { fail error.other("item {item.position()} is out of order") }
    previous = item.position()
  }

  Page { items, has_more: page.has_more, as_of: page.as_of }
}
