// How a response ends, with each way of giving an optional field.
type Ending =
  | question(Text)
  | decision(Verdict)
  | decision_with_null_comment(Verdict)
  | decision_with_comment(Verdict, Text)

fn decision(verdict: Verdict) -> json.Writer {
  json.object().put("type", "decision").put("verdict", verdict.name)
}

// A response that can't be read doesn't count, so that mustn't happen to one that's in order.
test "whatever an agency fills in, its response can be read" (
  application: Text,
  agency: Text,
  revision: Int,
  ending: Ending,
) {
  fields = match ending {
    :question(text) => json.object().put("type", "question").put("text", text)
    :decision(verdict) => decision(verdict)
    :decision_with_null_comment(verdict) => decision(verdict).raw("comment", "null")
    :decision_with_comment(verdict, comment) => decision(verdict).put("comment", comment)
  }

  item = fields.put("seq", 1).put("at", Moment.epoch()).put("application", application)
  read = Response.from_json(item.put("agency", agency).put("revision", revision).finish())
  expect read.application == application and read.agency == agency
  expect match read.statement {
    some(:question(asked)) => asked.revision == revision
    some(:decision(made)) => made.revision == revision
    none => false
  }
}
