const sample = """
  \{
    "lanes": [3, 2],
    "recirculation": \{"capacity": 4, "travel_ms": 1500},
    "pallets": \{"a": [["cola", "tea"], ["chips"]], "b": []}
  }
  """

fn problem(part: Str, replacement: Str) -> Text {
  _ = parse(sample.replace(part, replacement)) catch e { return "{e}" }
  "accepted"
}

test "layers are stacked from the bottom, each in the order that it's listed" {
  plan = parse(sample)
  expect plan.order(:a) == ["cola", "tea", "chips"]
  expect plan.order(:b).is_empty()
  expect plan.slot(:a, 0) == Slot { layer: 1, number: 1 }
  expect plan.slot(:a, 1) == Slot { layer: 1, number: 2 }
  expect plan.slot(:a, 2) == Slot { layer: 2, number: 1 }
}

test "a mistake in a plan is named" {
  expect problem("[3, 2]", "[]") == `"lanes": needs a lane`
  expect problem("[3, 2]", "[3, 0]") == `"lanes[1]": must be 1 to 1000000000`
  expect problem(`["chips"]`, "[]") == `"pallets.a[1]": needs a carton`
  expect problem("tea", "iced tea") == `"pallets.a[0][1]": has to be one word`
  expect problem("tea", "") == `"pallets.a[0][1]": has to be one word`
  expect problem("1500", "-1").contains("recirculation.travel_ms")
  expect problem(`"b": []`, `"b": [], "c": []`)
    == `"pallets": line 4: the name at column 59 isn't allowed here`
}
