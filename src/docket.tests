import ./application { Agency }
import ./dates { march, noon, weekdays_only }

// `fields` is the rest of the event's JSON.
fn Docket.event(edit self, seq: Int, fields: Str) -> Outcome {
  text = `{"seq":SEQ,"at":"2027-03-01T09:00:00Z","application":"A",FIELDS}`
  event = register.Event.from_json(text.replace("SEQ", "{seq}").replace("FIELDS", fields))
  agencies: Agencies = Map.of_pairs([
    ("fire", Agency { days: 5, parts: ["exits"] }),
    ("roads", Agency { days: 10, parts: ["access"] }),
  ])
  @take_event(event, march(1), agencies)
}

const first_plans = `"type":"plans","revision":1,"parts":{"exits":"a","access":"a"}`
const amended_plans = `"type":"plans","revision":2,"parts":{"exits":"b","access":"a"}`

fn lodged() -> Docket {
  var docket = Docket(weekdays_only())
  expect docket.event(1, first_plans) == :taken
  docket
}

fn Docket.waiting(self) -> List<Text> { @outbox.map(message => message.id()) }

test "plans are referred once" {
  var docket = lodged()
  expect docket.event(1, first_plans) == :repeated
  expect docket.event(2, first_plans) == :outdated
  _ = docket.event(3, amended_plans)
  expect docket.waiting() == ["1-fire", "1-roads", "3-fire"]
}

test "a receipt starts the clock, unless the plans have been amended since" {
  var docket = lodged()
  _ = docket.event(2, amended_plans)
  docket.take_receipts(Map.of_pairs([
    ("1-fire", Receipt { at: noon(2), day: march(2) }),
    ("1-roads", Receipt { at: noon(3), day: march(3) }),
  ]))
  expect docket.waiting() == ["2-fire"]
  expect docket.applications["A"].reviews.map((_, each) => each.received_on) == [none, march(3)]
}

test "a question is kept under its number, and the answer goes to that agency" {
  var docket = lodged()
  question = exchange.Response.from_json(
    `{"seq":7,"at":"2027-03-01T09:00:00Z","application":"A","agency":"fire","revision":1,`
      + `"type":"question","text":"How wide?"}`
  )
  expect docket.take_response(question, march(1)) == :taken
  expect docket.take_response(question, march(1)) == :repeated
  expect docket.applications["A"].reviews["fire"].open_questions().size == 1

  expect docket.event(2, `"type":"answer","agency":"fire","question":7,"text":"2 m"`) == :taken
  expect docket.event(3, `"type":"answer","agency":"water","question":7,"text":"2 m"`) == :unmatched
  expect docket.applications["A"].reviews["fire"].open_questions().is_empty()
  expect docket.waiting() == ["1-fire", "1-roads", "2-fire"]
}

test "a closed application is forgotten, and its agencies are told" {
  var docket = lodged()
  expect docket.event(2, `"type":"closed"`) == :taken
  expect docket.event(3, `"type":"closed"`) == :unmatched
  expect docket.applications.is_empty()
  expect docket.waiting() == ["1-fire", "1-roads", "2-fire", "2-roads"]
}
