import codec
import json
import ./dates { march }
import ./exchange { Response }

// The first version saved this on March 3rd. Fire and roads each asked about revision 1 on the 2nd,
// and roads was answered an hour later. Fire was then sent revision 2.
const first_version =
  "hsYovTAVMxidnqmW1WJBQYOOuX/6GPwCZERmaXJlhlU10KKOuYbE5udK7qEF2F2OuWnQs9/Y8wEBGY9R4E"
    + "lIb3cgd2lkZT8ZkFEC4AVgRXJvYWRzhlU10KKOuYbE5udK7qEF2F2OuWnQs9/Y8wIBGY9R4ElIb3cgd2lkZT8ZjlEB4Api"
    + "AhmPUWRFZXhpdHNBYkZhY2Nlc3NBYRmQUQJggrMhYoFiwArqwPAEYAM="

fn Docket.approve(edit self, seq: Int, revision: Int) -> Text {
  text = `{"seq":SEQ,"at":"2027-03-04T09:00:00Z","application":"A","agency":"fire",`
    + `"revision":REVISION,"type":"decision","verdict":"approved"}`
  response = json.decode<Response>(text.replace("SEQ", "{seq}").replace("REVISION", "{revision}"))
  "{@take_response(response, march(4))}: {@reports()[0].summary()}"
}

test "a docket from the first version keeps its clocks, and its reviews can go on" {
  saved = codec.from_base64(first_version) else panic("it's base64")
  var docket = bytes.try_decode<Docket>(saved) else panic("it has to be readable")
  roads = "roads in_review (due 2027-03-16)"
  expect docket.approve(3, 7) == "unreferred: fire paused, {roads}"
  expect docket.approve(4, 1) == "taken: fire in_review (due 2027-03-11), {roads}"
  expect docket.approve(5, 2) == "taken: fire approved, {roads}"
}
