// Moves news between the two services and the docket, a pass at a time.
import tasks
import ./config { Config }
import ./deadline { Day }
import ./docket { Docket }
import ./exchange { Exchange, Message }
import ./register { Register }
import ./store

const max_calls_at_once = 8

pub type Worker {
  config: Config,
  folder: Path,
  register: Register,
  exchange: Exchange,
  docket: Docket,
}

pub fn Worker.new(
  take config: Config,
  folder: Path,
  take register: Register,
  take exchange: Exchange,
) -> Worker {
  Worker { config, folder, register, exchange, docket: store.load(folder) else Docket() }
}

// Returns whether everything is up to date. What a service couldn't do is left for the next pass,
// so this only fails if the docket can't be saved.
pub fn Worker.run_pass(edit self) -> Bool {
  is_caught_up = @read_news()
  @send_messages()
  is_caught_up and @docket.outbox.is_empty()
}

fn Worker.read_news(edit self) -> Bool {
  events = @register.events_after(@docket.last_event)
  for event in events.items {
    if @docket.take_event(event, @config.day_of(event.at), @config.agencies) is :unmatched {
      Log.line("ignored event {event.seq}, which matches nothing open in {event.application}")
    }
  }

  if not events.items.is_empty() { store.save(@folder, @docket) }
  events.complete_as_of is not none
}

// Each review's messages go in order, and a review whose message fails holds up no other.
fn Worker.send_messages(edit self) {
  queues = @docket.outbox.group_by(message => (message.application, message.agency)).values()
  receipts = tasks.map(queues, max_tasks: max_calls_at_once, queue => @send_in_order(queue))

  received_on = Map.of_pairs(receipts.join([]))
  if received_on.is_empty() { return }
  @docket.take_receipts(received_on)
  store.save(@folder, @docket)
}

// Returns the id of each message that the exchange accepted, and the day that it did.
fn Worker.send_in_order(self, queue: [Message]) -> List<(Text, Day)> {
  var receipts = List<(Text, Day)>()
  for message in queue {
    received_at = @exchange.send(message) catch e {
      Log.line("can't send message {message.id()} about {message.application}: {e}")
      break
    }

    Log.line("sent message {message.id()} about {message.application}")
    receipts.push((message.id(), @config.day_of(received_at)))
  }

  receipts
}
