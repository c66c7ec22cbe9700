import system { FakeDisk }
import ./dates { march, noon }
import ./exchange { Response }
import ./older_dockets
import ./review { Receipt }

with Fs, Disk, FileInfo, FileControl = FakeDisk.new()

fn load_older(file: Str) -> Docket {
  io.make_folders("data")
  io.save("data/docket", older_dockets.bytes_of(file))
  load("data") else panic("it was just saved")
}

fn Docket.approve(edit self, seq: Int, revision: Int) -> Text {
  text = `{"seq":SEQ,"at":"2027-03-04T09:00:00Z","application":"A","agency":"fire",`
    + `"revision":REVISION,"type":"decision","verdict":"approved"}`
  response = Response.from_json(text.replace("SEQ", "{seq}").replace("REVISION", "{revision}"))
  "{@take_response(response, march(4))}: {@reports()[0].summary()}"
}

test "a docket from the first version keeps its clocks, and its reviews can go on" {
  var docket = load_older(older_dockets.v1_paused)
  roads = "roads in_review (due 2027-03-16)"
  expect docket.approve(3, 7) == "unsolicited: fire paused, {roads}"
  expect docket.approve(4, 1) == "taken: fire in_review (due 2027-03-11), {roads}"
  expect docket.approve(5, 2) == "taken: fire approved, {roads}"
}

test "a docket from the second version keeps its clocks and decisions, and its reviews can go on" {
  var docket = load_older(older_dockets.v2_amended)
  others = "roads in_review (due 2027-03-19), water objected"
  expect docket.reports()[0].summary() == "fire referring, {others}"
  expect docket.applications["A"].reviews["roads"].pauses()[0].last == march(3)

  // This is at 09:00, which turns out to be before the referral arrived.
  _ = docket.approve(5, 2)
  docket.take_receipts(Map.of_pairs([("3-fire", Receipt { at: noon(4), day: march(4) })]))
  expect docket.reports()[0].summary() == "fire paused, {others}"
  expect docket.approve(6, 1) == "taken: fire in_review (due 2027-03-12), {others}"
}

type Damage = flip_bits(Mask) | cut_off | lose_byte | add_byte(u8)
type Mask = u8 where it > 0

fn damaged(file: [u8], at: Int, damage: Damage) -> List<u8> {
  match damage {
    :flip_bits(mask) => concat([file[..at], [file[at] ^ mask], file[at + 1..]])
    :cut_off => copy file[..at]
    :lose_byte => concat([file[..at], file[at + 1..]])
    :add_byte(byte) => concat([file[..at], [byte], file[at..]])
  }
}

test "wherever a docket is damaged, it's refused" (damage: Damage) {
  docket = load_older(older_dockets.v2_amended)
  save("data", docket)
  expect load("data") == docket

  file = io.read("data/docket")
  for at in 0..file.size {
    Fs.files["data/docket"] = damaged(file, at, damage)
    expect load("data") fails error.Error { .. }
  }
}
