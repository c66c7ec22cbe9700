import codec
import system { FakeDisk }
import ./dates { march, noon }
import ./exchange { Response }
import ./review { Receipt }

with Fs, Disk, FileInfo, FileControl = FakeDisk.new()

// The first version saved this on March 3rd. Fire and roads each asked about revision 1 on the 2nd,
// and roads was answered an hour later. Fire was then sent revision 2.
const first_version =
  "hsYovTAVMxidnqmW1WJBQYOOuX/6GPwCZERmaXJlhlU10KKOuYbE5udK7qEF2F2OuWnQs9/Y8wEBGY9R4E"
    + "lIb3cgd2lkZT8ZkFEC4AVgRXJvYWRzhlU10KKOuYbE5udK7qEF2F2OuWnQs9/Y8wIBGY9R4ElIb3cgd2lkZT8ZjlEB4Api"
    + "AhmPUWRFZXhpdHNBYkZhY2Nlc3NBYRmQUQJggrMhYoFiwArqwPAEYAM="

fn load_base64(file: Str) -> Docket {
  io.make_folders("data")
  io.save("data/docket", codec.from_base64(file) else panic("it's base64"))
  load("data") else panic("it was just saved")
}

fn Docket.approve(edit self, seq: Int, revision: Int) -> Text {
  text = `{"seq":SEQ,"at":"2027-03-04T09:00:00Z","application":"A","agency":"fire",`
    + `"revision":REVISION,"type":"decision","verdict":"approved"}`
  response = Response.from_json(text.replace("SEQ", "{seq}").replace("REVISION", "{revision}"))
  "{@take_response(response, march(4))}: {@reports()[0].summary()}"
}

test "a docket from the first version keeps its clocks, and its reviews can go on" {
  var docket = load_base64(first_version)
  roads = "roads in_review (due 2027-03-16)"
  expect docket.approve(3, 7) == "unreferred: fire paused, {roads}"
  expect docket.approve(4, 1) == "taken: fire in_review (due 2027-03-11), {roads}"
  expect docket.approve(5, 2) == "taken: fire approved, {roads}"
}

// The second version saved this on March 4th. On the 2nd, fire and roads each asked about revision
// 1, and water objected. Roads approved on the 3rd, and was answered on the 4th. Revision 2 was
// then lodged for fire and roads, and the exchange refused fire's referral.
const second_version =
  "hsYovTAVMxidnqmW1WJBQYOOuX/6GPwCZkRmaXJliQAAbChjL1U10KKOuYbEftDm5wJgAKEG5FvYXY65adCz39jz"
    + "Huhn31u1aAYBARmPUeBBP+AC4GQBHugHCD6haAYCHog3jpfdaAYFRXJvYWRziQAAbChjL1U10KKOuYbEftDm5wKh"
    + "A61CkK6yxR7oJ46X3WgGAhmRUQChBuRb2F2OuWnQs9/Y8x7Qa99btWgGAgEZj1EZkFFBPxmRUQLgZAEe6AcIPqFo"
    + "BgIeiDeOl91oBgpFd2F0ZXKJAABsKGMvVTXQoo65hsR+0ObnAmAAYBmOUQGE1ov4o465KvvAV6VJVG9vIHNtYWxs"
    + "ARmPUWIBHugHCD6haAYDZkVleGl0c0FhRmFjY2Vzc0FiRmRyYWluc0FhGZFRBKEEry58UxOJAr0DwRjfg4655ucY"
    + "/AIFYUZhY2Nlc3NEZmlyZUFBgrMhYoFiwArqwPAEYRmSUQM="

test "a docket from the second version keeps its clocks and decisions, and its reviews can go on" {
  var docket = load_base64(second_version)
  others = "roads in_review (due 2027-03-19), water objected"
  expect docket.reports()[0].summary() == "fire referring, {others}"
  expect docket.applications["A"].reviews["roads"].pauses()[0].last == march(3)

  // This is at 09:00, which turns out to be before the referral arrived.
  _ = docket.approve(5, 2)
  docket.take_receipts(Map.of_pairs([("3-fire", Receipt { at: noon(4), day: march(4) })]))
  expect docket.reports()[0].summary() == "fire paused, {others}"
  expect docket.approve(6, 1) == "taken: fire in_review (due 2027-03-12), {others}"
}

type Damage = flip_bits(Mask) | cut_off | lose_byte | add_byte(u8)
type Mask = u8 where it > 0

fn damaged(file: [u8], at: Int, damage: Damage) -> List<u8> {
  match damage {
    :flip_bits(mask) => concat([file[..at], [file[at] ^ mask], file[at + 1..]])
    :cut_off => copy file[..at]
    :lose_byte => concat([file[..at], file[at + 1..]])
    :add_byte(byte) => concat([file[..at], [byte], file[at..]])
  }
}

test "wherever a docket is damaged, it's refused" (damage: Damage) {
  docket = load_base64(second_version)
  save("data", docket)
  expect load("data") == docket

  file = io.read("data/docket")
  for at in 0..file.size {
    Fs.files["data/docket"] = damaged(file, at, damage)
    expect load("data") fails error.Error { .. }
  }
}
