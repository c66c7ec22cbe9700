// What the register and the exchange have in common: how they're called, and a numbered feed.
import error
import json { Json }
import tasks
import web

pub const call_timeout = 10s

// Every call in the protocol is safe to repeat. One that still fails is made again in the next
// pass.
pub fn with_retries(take api: web.Client) -> web.Client {
  web.Client {
    ..api,
    timeout: call_timeout,
    retry: web.Retry { max_attempts: 3, first_delay: 500ms, time_limit: 40s },
  }
}

pub trait FeedItem {
  from_json(text: Str) -> Self fails json.Error
  noun() -> LogLine  // what the log calls one
  position(self) -> Int
}

data Page<T> { items: List<T>, has_more: Bool, as_of: Moment }

Page<T: Json> is Json

// `complete_as_of` is the service's time when it had no more to give. It's none if reading failed
// first, and `items` then has the ones that did come.
pub data Batch<T> { items: List<T>, complete_as_of: Moment? }

// Reads everything that's numbered above `after`. `name` is the service's, for the log.
pub fn read_feed<T: Owned + FeedItem>(api: web.Client, name: Str, after: Int) -> Batch<T> {
  // A feed only counts as read to its end if the service said that it had no more.
  claim if result.complete_as_of is some(time) {
    any read_page<T>(_, _) returned page { not page.has_more and page.as_of == time }
  }

  var items = List<T>()
  loop {
    page = read_page<T>(api, items.last()?.position() else after) catch e {
      if not tasks.is_canceled() { Log.line("can't read from the {name}: {e}") }
      return Batch { items, complete_as_of: none }
    }

    Page { items: more, has_more, as_of } = take page
    items.append(more)
    if not has_more { return Batch { items, complete_as_of: as_of } }
  }
}

fn read_page<T: Owned + FeedItem>(api: web.Client, after: Int) -> Page<T> {
  page = api.get_json<Page<json.RawJson>>("/feed?after={after}")
  if page.has_more and page.items.is_empty() { fail error.other("it has more, but sent nothing") }

  var items = List<T>()
  for raw in page.items {
    item = T.from_json(raw.text()) catch e { fail error.other("{label<T>(raw)} is malformed: {e}") }
    previous = items.last()?.position() else after
    if item.position() <= previous { fail error.other("{label<T>(raw)} is out of order") }
    items.push(item)
  }

  Page { items, has_more: page.has_more, as_of: page.as_of }
}

data Numbered is Json { seq: Int }
data About is Json { application: Text }

// Names a faulty item for the log, by whichever of its number and its application can be read.
fn label<T: FeedItem>(item: json.RawJson) -> LogLine {
  name: LogLine = match json.try_decode<Numbered>(item.text()) {
    some(numbered) => "{T.noun()} {numbered.seq}"
    none => "an unnumbered {T.noun()}"
  }

  about = json.try_decode<About>(item.text()) else return name
  "{name}, about {about.application},"
}
