import server/scenarios { stored_rows, wait }
import ./scenes { open_company, quote, sign_up, with_server }

with scenarios

test "a quote charges for each day that's begun, and a fee for going one way" {
  with_server(() => {
    _ = open_company()
    ann = sign_up("ann")
    expect quote(ann, "compact", "north", "north", 10, 34).int_at("price_cents") == 4_000
    expect quote(ann, "compact", "north", "north", 10, 35).int_at("price_cents") == 8_000
    expect quote(ann, "van", "north", "south", 10, 11).int_at("price_cents") == 10_500
  })
}

test "a quote needs real places and times, though its pickup may be a moment ago" {
  with_server(() => {
    _ = open_company()
    ann = sign_up("ann")
    expect quote(ann, "bus", "north", "south", 10, 12).text_at("field") == "class"
    expect quote(ann, "van", "west", "south", 10, 12).text_at("field") == "from"
    expect quote(ann, "van", "north", "west", 10, 12).text_at("field") == "to"
    for (starts, ends) in [(8, 12), (12, 12), (12, 10), (10, 24 * 366 * 11)] {
      expect quote(ann, "van", "north", "south", starts, ends).text_at("error") == "bad_time"
    }

    expect quote(ann, "van", "north", "south", 9, 12).status() == 201
  })
}

test "a customer has at most 1,000 quotes, and they're deleted as they expire" {
  set_time_limit(120s)
  with_server(() => {
    _ = open_company()
    ann = sign_up("ann")
    for _ in 0..1_000 {
      expect quote(ann, "van", "north", "south", 10, 12).status() == 201
    }

    expect quote(ann, "van", "north", "south", 10, 12).text_at("error") == "quota"

    wait(17m)
    expect stored_rows("quotes").is_empty()
    expect quote(ann, "van", "north", "south", 10, 12).status() == 201
  })
}
