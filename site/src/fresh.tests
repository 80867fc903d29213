const heavy_8 = Fresh { load: :heavy, number: 8 }

expect heavy_8.title() == "Heavy load No. 8" and heavy_8.id() == "heavy-8"
expect Fresh.from_id("heavy-8") == heavy_8
expect Fresh.from_id("full-999999")?.next() == Fresh { load: :full, number: 1 }

test "anything but a load and a number in range is no yard" {
  id = each(
    "heavy-0",
    "heavy-1000000",
    "damp-8",
    "light-2.5",
    "light-",
    "light",
    "",
    "-8",
    "light--8",
    "light-+8",
    "light-08",
    "Light-8",
    "light-8-8",
    "light-99999999999999999999",
    "first-thread",
  )
  expect Fresh.from_id(id) is none
}

test "a load's pars take turns" {
  pars = Load.all.map(load => List.filled_by(4, i => Fresh { load, number: i + 1 }.par()))
  expect pars == [[3, 4, 3, 4], [5, 6, 5, 6], [7, 8, 9, 7]]
}

fn number_for(day: Str) -> Int? { number_on(try Date.parse(day)) }

test number_for {
  "1969-07-20" => 1
  "2026-12-31" => 1
  "2027-01-01" => 1
  "2027-01-02" => 2
  "2027-12-31" => 365
  "2028-03-01" => 426
  "4764-11-26" => 999_999
  "4764-11-27" => 1
}
