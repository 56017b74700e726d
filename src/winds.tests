const header = "date,height_m,speed_m_s,from_degrees\n"

fn refusal(rows: Str) -> Text {
  _ = parse("{header}{rows}") catch e { return e.reason }
  "accepted"
}

fn Wind.is_near(self, east: F64, north: F64) -> Bool { (@east - east).hypot(@north - north) < 1e-9 }

test "a wind blows away from the bearing that it's named for" {
  (bearing, east, north) = each((0, 0.0, -5.0), (90, -5.0, 0.0), (180, 0.0, 5.0), (270, 5.0, 0.0))
  expect parse("{header}day,0,5,{bearing}")[0].wind_at(0.0).is_near(east, north)
}

test "rows in any order are blended between levels, and held beyond them" {
  profiles = parse("{header}b, 3000, 20, 180\na,0,1,0\nb,1000,8,270\n")
  expect profiles.map(profile => profile.date) == ["a", "b"]
  expect profiles[1].top() == 3000.0
  expect profiles[1].wind_at(0.0).is_near(8.0, 0.0)
  expect profiles[1].wind_at(1500.0).is_near(6.0, 5.0)
  expect profiles[1].wind_at(each(3000.0, 50_000.0)).is_near(0.0, 20.0)
}

test "winds on either side of north blend through north" {
  wind = parse("{header}a,0,10,350\na,100,10,10")[0].wind_at(50.0)
  expect wind.is_near(0.0, -10.0 * 10.0.to_radians().cos())
}

test "a bad table is refused with the reason" {
  expect refusal("") == "the table has no rows"
  expect refusal("a,500,1,0\na,500,2,0") == "a has two winds at 500 m"
  expect refusal("a,500,-9999,0") == "speed_m_s: must be 0 to 300, on line 2"
  expect refusal("a,500,1,361").contains("must be 0 to 360")
  expect refusal("a,NaN,1,0").contains("height_m")
  expect refusal(" ,500,1,0").contains("date")
}

test "a wind is accepted to the ends of its ranges, and refused beyond them" {
  expect refusal("a,-1000,0,0\na,90000,300,360") == "accepted"
  (row, reason) = each(
    ("a,-1001,1,0", "height_m: must be -1000 to 90000"),
    ("a,90001,1,0", "height_m: must be -1000 to 90000"),
    ("a,0,-0.1,0", "speed_m_s: must be 0 to 300"),
    ("a,0,300.1,0", "speed_m_s: must be 0 to 300"),
    ("a,0,1,-0.1", "from_degrees: must be 0 to 360"),
  )

  expect refusal(row) == "{reason}, on line 2"
}

test "dates are used as evenly as the runs allow" (extra_dates: u8, runs: u8, seed: Int) {
  dates = 1 + Int(extra_dates)
  var rng = random.new(seed)
  picks = deal(dates, runs, edit rng)
  uses = List.filled_by(dates, date => picks.count(pick => pick == date))
  expect uses.sum() == runs
  expect uses.all(count => Int(runs) / dates <= count <= Int(runs).ceil_div(dates))
}

test "each round uses every date once, in a new order" {
  var rng = random.new(1)
  rounds = deal(20, 60, edit rng).chunks(20).map(round => copy round)
  expect rounds.all(round => round.sorted() == List.filled_by(20, date => date))
  expect Set.of(rounds).size == 3
}

test "another seed picks other dates" {
  var first = random.new(1), second = random.new(2)
  expect deal(100, 5, edit first) != deal(100, 5, edit second)
}
