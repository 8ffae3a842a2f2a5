import ./samples { help_desk }

fn request() -> Text {
  json.encode(Request.compare(Submission { id: "q", comparison: format.Flat(help_desk([3])) }))
}

// `field` is a part of the sample request, and the others take its place.
fn expect_limit(field: Str, allowed: Str, refused: Str) {
  expect request().contains(field)
  expect parse_request(request().replace(field, allowed)) is :compare(_)
  expect parse_request(request().replace(field, refused)) fails Problem {
    id: some("q"),
    code: :invalid,
    ..,
  }
}

test "a number is accepted up to its limit, and no further" {
  (name, sample, allowed, refused) = each(
    ("max_days", "2000", "100000", "100001"),
    ("max_days", "2000", "1", "0"),
    ("share", "0.8000", "0.9999", "1"),
    ("share", "0.8000", "0.0001", "0"),
    ("share", "0.8000", "0.8001", "0.80001"),
    ("within_seconds", "20", "0", "-1"),
    ("agents", "3", "20000", "20001"),
    ("interval_minutes", "30", "720", "721"),
    ("interval_minutes", "30", "1", "0"),
    ("handle_seconds", "240", "86400", "86400.5"),
    ("handle_seconds", "240", "0", "-0.5"),
    ("patience_seconds", "120", "5e-324", "0"),
    ("patience_seconds", "120", "0.001", "-0.5"),
    ("patience_seconds", "120", "86400", "86400.5"),
  )
  expect_limit("\"{name}\":{sample}", "\"{name}\":{allowed}", "\"{name}\":{refused}")
}

test "a list is accepted up to its limit, and no further" {
  (name, limit, item) = each(
    ("demand", 64, `{"skill":"#","calls":[1,1],"handle_seconds":1,"patience_seconds":1}`),
    ("teams", 64, `{"name":"#","skills":[]}`),
    ("rosters", 32, `{"name":"#","shifts":[]}`),
    ("shifts", 2000, `{"team":"desk","agents":1,"start_minute":0,"end_minute":1}`),
  )

  // The sample already has one item in each list.
  start = "\"{name}\":["
  items = List.filled_by(limit, n => item.replace("#", "{n}") + ",")
  expect_limit(start, start + items[1..].join(""), start + items.join(""))
}

test "a name's limit counts bytes" {
  expect_limit(each("tech", "desk", "with-3"), "é".repeat(64), "é".repeat(64) + "x")
}
