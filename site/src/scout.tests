import ./pars
import ./washday

fn cloudless(index: Int) -> Yard {
  Yard { ..washday.plans[index].yard(), cloud: Point { x: 0, y: -10_000 } }
}

test "the string reaches two threads that aren't the cardigan's" (seed: u8) {
  var dice = random.new(seed)
  string = string_for(edit dice, cloudless(0)) else panic("there's no string")
  expect safe_thefts(Game(Yard { ..cloudless(0), string })).size >= 2
  expect safe_thefts(Game(Yard { ..cloudless(0), string: string - 6 })).size < 2
}

test "there's no string for a child who's far from all the washing" {
  var dice = random.new(1)
  expect string_for(edit dice, Yard { ..cloudless(0), hand: Point { x: 480, y: 2000 } }) is none
}

test "the scout puts a cloud at par" {
  var dice = random.new(1)
  (index, par) = each((0, 3), (0, 4), (3, 5), (6, 7), (6, 9))
  cloud = cloud_for(edit dice, cloudless(index), par) else panic("there's no cloud")
  expect pars.is_par(Yard { ..cloudless(index), cloud }, par)
}

// The second yard has eight safe first thefts.
test "the scout gives up where the wool runs out, or where there are too many choices" {
  var dice = random.new(1)
  expect cloud_for(edit dice, cloudless(0), 30) is none
  expect cloud_for(edit dice, cloudless(1), 4) is none
}
