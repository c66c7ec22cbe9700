// How a response ends, with each way of giving an optional field.
type Ending =
  | question(Text)
  | decision(Verdict)
  | decision_with_null_comment(Verdict)
  | decision_with_comment(Verdict, Text)

fn decision(verdict: Verdict) -> json.Writer {
  json.object().put("type", "decision").put("verdict", verdict.name)
}

// An item that can't be read stops the feed for good, so only the exchange may be able to cause
// one.
test "whatever an agency fills in, its response can be read" (
  application: Text,
  agency: Text,
  revision: Int,
  ending: Ending,
) {
  fields = match ending {
    :question(text) => json.object().put("type", "question").put("text", text)
    :decision(verdict) => decision(verdict)
    :decision_with_null_comment(verdict) => decision(verdict).raw("comment", "null")
    :decision_with_comment(verdict, comment) => decision(verdict).put("comment", comment)
  }

  item = fields.put("seq", 1).put("at", Moment.epoch()).put("application", application)
  read = json.decode<Response>(item.put("agency", agency).put("revision", revision).finish())
  expect read.application == application and read.agency == agency and read.revision == revision
}
