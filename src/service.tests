const page = `{"items": [{"seq": -12, "text": "café \u00e9\n", "x": null}], "has_more": false}`

test "wherever a reply is cut, its JSON is seen to be unfinished" {
  for size in 0..page.size { expect is_unfinished_json(page.bytes[..size].utf8_lossy()) }
}

test "a whole reply isn't unfinished, even if it isn't JSON" {
  expect not is_unfinished_json(each(page, "\u{feff}\{}", "<html>", `{"seq": 1,}`, `{"a":1,"a":2}`))
}
