import json

// The messages count up from `first`.
fn numbered(first: Int, count: Size) -> List<Reason> {
  List.filled_by(count, at => Reason { code: :no_driver, message: "{first + at}" })
}

test "a reply has the first 50,000 reasons, and says so only if there are more" {
  total = each(49_999, 50_000, 50_001, 120_000)
  per_item = each(25_000, 49_999, 60_000)
  firsts = List.filled_by(total.ceil_div(per_item), at => at * per_item)
  found = gather(firsts, first => numbered(first, min(per_item, total - first)))

  listed = json.encode(numbered(0, min(total, 50_000)))
  ending = if total > 50_000 { `,"more":true}` } else { "}" }
  expect reject("no", found).bytes()?.utf8()
    == `{"error":"rejected","message":"no","reasons":` + listed + ending
}
