import ./rules/fixtures { straight }

test "each kind of tow is written as players' saves have it, and reads back as the same tow" {
  line = `{"abreast":[[{"x":64,"y":128},{"x":192,"y":128}],4]}`
  (may_carry_on, most_steps, text) = each<(Bool, Size?, Text)>(
    (false, none, "\{\"sweep\":[{line},7]\}"),
    (true, none, "\{\"carry_on\":[{line},7]\}"),
    (false, 5, "\{\"cut_short\":[{line},7,false,5]\}"),
    (true, 5, "\{\"cut_short\":[{line},7,true,5]\}"),
  )

  tow = TowOrder { courses: straight(1.0, 3.0, 2.0, 4), depth: 7, may_carry_on, most_steps }
  expect json.encode(Order.for_tow(tow)) == text
  expect json.decode<Order>(text).errand() == Errand.tow(tow)
}
