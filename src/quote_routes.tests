import server/scenarios { stored_rows, wait }
import ./scenes { open_company, quote, sign_up, with_server }

with scenarios

test "a quote charges for each day that's begun, and a fee for going one way" {
  with_server(() => {
    _ = open_company()
    ann = sign_up("ann")
    expect quote(ann, "north", "north", 1h, 25h).int_at("price_cents") == 4_000
    expect quote(ann, "north", "north", 1h, 26h).int_at("price_cents") == 8_000
    expect quote(ann, "north", "south", 1h, 2h, class: "van").int_at("price_cents") == 10_500
  })
}

test "a quote needs real places and times, though its pickup may be a moment ago" {
  with_server(() => {
    _ = open_company()
    ann = sign_up("ann")
    expect quote(ann, "north", "south", 1h, 3h, class: "bus").text_at("field") == "class"
    expect quote(ann, "west", "south", 1h, 3h, class: "van").text_at("field") == "from"
    expect quote(ann, "north", "west", 1h, 3h, class: "van").text_at("field") == "to"
    for (starts, ends) in [(-1h, 3h), (3h, 3h), (3h, 1h), (1h, 24h * 366 * 11)] {
      expect quote(ann, "north", "south", starts, ends, class: "van").text_at("error") == "bad_time"
    }

    expect quote(ann, "north", "south", 0h, 3h, class: "van").status() == 201
  })
}

test "a customer has at most 1,000 quotes, and they're deleted as they expire" {
  set_time_limit(120s)
  with_server(() => {
    _ = open_company()
    ann = sign_up("ann")
    for _ in 0..1_000 {
      expect quote(ann, "north", "south", 1h, 3h, class: "van").status() == 201
    }

    expect quote(ann, "north", "south", 1h, 3h, class: "van").text_at("error") == "quota"

    wait(17m)
    expect stored_rows("quotes").is_empty()
    expect quote(ann, "north", "south", 1h, 3h, class: "van").status() == 201
  })
}
