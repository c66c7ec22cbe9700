// What the register and the exchange have in common: how they're called, and a numbered feed.
import error
import json { Json }
import tasks
import web

pub const call_timeout = 10s

// Every call in the protocol is safe to repeat. One that still fails is made again in the next
// pass.
const three_tries = web.Retry {
  max_attempts: 3,
  statuses: [408, 429] + List.filled_by(100, offset => u16(500 + offset)),
  first_delay: 500ms,
  time_limit: 40s,
  keep_last_response: true,
}

// Its client is private, so that no call goes without its tries.
pub type Service { client: web.Client }

pub fn Service.new(take client: web.Client) -> Service {
  Service { client: web.Client { ..client, timeout: call_timeout } }
}

// For a call whose reply may have any body.
pub fn Service.post(self, path: Url, body: Str) {
  _ = @call(path, posting(body), expects_json: false)
}

pub fn Service.post_json<T: Json + Owned>(self, path: Url, body: Str) -> T {
  @call_for_json<T>(path, posting(body))
}

fn posting(body: Str) -> web.Request {
  web.Request { method: "POST", body: :json(body), effect: :repeatable }
}

fn Service.call_for_json<T: Json + Owned>(self, path: Url, request: web.Request) -> T {
  asking = web.Request { ..request, headers: [("accept", "application/json")], decompress: true }
  @call(path, asking, expects_json: true).parse_json<T>()
}

// The client's own retries won't do. It gives up on most replies that are cut short, and on a
// service that keeps failing.
fn Service.call(self, path: Url, given: web.Request, expects_json: Bool) -> web.Response {
  request = web.Request { ..given, allow_close_delimited: true }
  last = web.with_retries(request, three_tries, () => {
    // Without :once, a try that finds its connection closed would be sent twice.
    sent = @client.send(path, web.Request { ..request, effect: :once })
    if is_cut_short(sent, expects_json) { :lost(:unusable_body) } else { sent }
  })

  last.require_success(request)
}

fn is_cut_short(sent: web.SendResult, expects_json: Bool) -> Bool {
  match sent {
    :truncated(_, _) => true
    // The client cut this one short, and would then overlook its status.
    :too_large(status, _) => three_tries.statuses.has(status)
    // If a reply gives no length, only its JSON can show that it ended too soon.
    :response(reply) => expects_json
      and reply.ok()
      and reply.maybe_truncated
      and is_unfinished_json(reply.lossy_text())
    else => false
  }
}

fn is_unfinished_json(body: Str) -> Bool {
  text = body.trim_prefix("\u{feff}")
  json.try_decode<json.RawJson>(text) is none
    and (text.is_blank() or json.complete_partial(text) is not none)
}

pub trait FeedItem {
  from_json(text: Str) -> Self fails json.Error
  noun() -> LogLine  // what the log calls one
  position(self) -> Int
}

data Page<T> { items: List<T>, has_more: Bool, as_of: Moment }

Page<T: Json> is Json

// `complete_as_of` is the service's time when it had no more to give. It's none if reading failed
// first, and `items` then has the ones that did come.
pub data Batch<T> { items: List<T>, complete_as_of: Moment? }

// Reads everything that's numbered above `after`. `name` is the service's, for the log.
pub fn read_feed<T: Owned + FeedItem>(api: Service, name: Str, after: Int) -> Batch<T> {
  // A feed only counts as read to its end if the service said that it had no more.
  claim if result.complete_as_of is some(time) {
    any read_page<T>(_, _) returned page { not page.has_more and page.as_of == time }
  }

  var items = List<T>()
  loop {
    page = read_page<T>(api, items.last()?.position() else after) catch e {
      if not tasks.is_canceled() { Log.line("can't read from the {name}: {e}") }
      return Batch { items, complete_as_of: none }
    }

    Page { items: more, has_more, as_of } = take page
    items.append(more)
    if not has_more { return Batch { items, complete_as_of: as_of } }
  }
}

fn read_page<T: Owned + FeedItem>(api: Service, after: Int) -> Page<T> {
  page = api.call_for_json<Page<json.RawJson>>("/feed?after={after}", web.Request {})
  if page.has_more and page.items.is_empty() { fail error.other("it has more, but sent nothing") }

  var items = List<T>()
  for raw in page.items {
    item = T.from_json(raw.text()) catch e { fail error.other("{label<T>(raw)} is malformed: {e}") }
    previous = items.last()?.position() else after
    if item.position() <= previous { fail error.other("{label<T>(raw)} is out of order") }
    items.push(item)
  }

  Page { items, has_more: page.has_more, as_of: page.as_of }
}

data Numbered is Json { seq: Int }
data About is Json { application: Text }

// Names a faulty item for the log, by whichever of its number and its application can be read.
fn label<T: FeedItem>(item: json.RawJson) -> LogLine {
  name: LogLine = match json.try_decode<Numbered>(item.text()) {
    some(numbered) => "{T.noun()} {numbered.seq}"
    none => "an unnumbered {T.noun()}"
  }

  about = json.try_decode<About>(item.text()) else return name
  "{name}, about {about.application},"
}
