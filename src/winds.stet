// The collection of wind profiles, and the seeded choice among them.
import csv
import random
import ./input { BadInput, Name }

// The air's velocity, in meters a second.
pub data Wind { east: F64, north: F64 }

pub fn Wind.speed(self) -> F64 { (@east * @east + @north * @north).sqrt() }

type Level { height: F64, wind: Wind }

// The winds on one date, with the lowest level first.
pub type Profile { pub readonly date: Text, levels: List<Level> } where levels.size >= 1

// These ranges are wider than any real wind's, and catch codes for missing data such as -9999.
type Height = F64 where -1000.0 <= it <= 90_000.0, "must be -1000 to 90000"
type Speed = F64 where 0.0 <= it <= 300.0, "must be 0 to 300"
type Bearing = F64 where 0.0 <= it <= 360.0, "must be 0 to 360"

data Row is csv.Csv { date: Name, height_m: Height, speed_m_s: Speed, from_degrees: Bearing }

// A wind is named for where it comes from, so one from 270 degrees blows toward the east.
fn Row.level(self) -> Level {
  angle = @from_degrees.to_radians()
  wind = Wind { east: -@speed_m_s * angle.sin(), north: -@speed_m_s * angle.cos() }
  Level { height: @height_m, wind }
}

// Returns the profiles sorted by date, so that the order of the rows doesn't affect a study.
pub fn parse(text: Str) -> List<Profile> {
  var by_date = Map<Text, List<Level>>()
  for row in input.read_rows<Row>(text) { by_date.get_or_insert(row.date, []).push(row.level()) }

  var profiles = List<Profile>()
  for date, unsorted in by_date {
    levels = unsorted.sorted_by(level => level.height)
    for at in 1..levels.size {
      if levels[at].height == levels[at - 1].height {
        fail BadInput { reason: "{date} has two winds at {levels[at].height} m" }
      }
    }

    profiles.push(Profile { date, levels })
  }

  profiles.sort_by(profile => profile.date[..])
  profiles
}

pub fn Profile.top(self) -> F64 { @levels[@levels.size - 1].height }

// Blends the levels on either side of a height. Above or below them all, the nearest one holds.
pub fn Profile.wind_at(self, height: F64) -> Wind {
  next = @levels.partition_point(level => level.height <= height)
  if next == 0 { return @levels[0].wind }
  below = @levels[next - 1]
  above = @levels.get(next) else return below.wind
  part = (height - below.height) / (above.height - below.height)
  Wind {
    east: below.wind.east + part * (above.wind.east - below.wind.east),
    north: below.wind.north + part * (above.wind.north - below.wind.north),
  }
}

// Picks a profile for each run. They're dealt like cards, so no date is used again until all have
// been, which makes the odds steadier than independent draws would.
pub fn deal(profile_count: Size, runs: Size, edit rng: random.Rng) -> List<Int> {
  require profile_count >= 1

  claim result.size == runs
  claim every pick in result { 0 <= pick < profile_count }

  // No date comes twice in one round of `profile_count` runs.
  claim every later in 0..runs {
    every earlier in later - later % profile_count..later { result[earlier] != result[later] }
  }

  var deck = List.filled_by(profile_count, at => at), picks = List<Int>()
  for run in 0..runs {
    invariant is_permutation(deck, range_list(0, profile_count))
    invariant every at in run - run % profile_count..run {
      picks[at] == deck[at - (run - run % profile_count)]
    }

    if run % profile_count == 0 { rng.shuffle(edit deck) }
    picks.push(deck[run % profile_count])
  }

  picks
}
