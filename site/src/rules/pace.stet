// The sweep's own times, and whether a walk fits the smoke. Every time here is in seconds.
import json { Json }

pub type WarmingTime = Int where 0 <= it <= 3600
pub type SmokeTime = Int where 10 <= it <= 3600
pub type SealingTime = Int where 0 <= it <= 3600
pub type Allowance = Int where 0 <= it <= 600

pub data Pace {
  warming: WarmingTime = 600,
  smoke: SmokeTime = 300,
  sealing: SealingTime = 0,  // This is for a sheet that was saved without one. See `pad.blank`.
  per_flight: Allowance = 20,
  per_look: Allowance = 15,
}

pub Pace is Json

// `unit` is the seconds that a bare number stands for, and `nudge` what the buttons add.
pub table Setting | label: Str              | unit: Int | nudge: Int | advice: Str {
  warming         | "Warming time"          | 60        | 30         | "Give up to 60 minutes, such as 10 or 7:30."
  smoke           | "Smoke time"            | 60        | 15         | "Give 0:10 to 60 minutes, such as 5 or 4:30."
  sealing         | "Sealing time"          | 60        | 15         | "Give up to 60 minutes, such as 1 or 1:30."
  per_flight      | "Each flight of stairs" | 1         | 5          | "Give up to 600 seconds, such as 20."
  per_look        | "Each look"             | 1         | 5          | "Give up to 600 seconds, such as 15."
}

// Returns the time that each stop takes: the stairs from the one before, up or down, and a look.
pub fn Pace.legs(self, start: Int, levels: [Int]) -> List<Int> {
  claim result.size == levels.size
  claim every leg in result { leg >= @per_look }
  claim every at in 0..levels.size {
    result[at] == @per_look + @per_flight * (levels[at] - ([start] + levels)[at]).abs()
  }

  claim every at in 0..levels.size {
    @per_flight * (levels[at] - start).abs() + @per_look <= result.sum()
  }

  times = List.filled_by(levels.size, at => {
    from = if at == 0 { start } else { levels[at - 1] }
    (levels[at] - from).abs() * @per_flight + @per_look
  })

  // Reaching a stop by way of those before it takes at least as long as going straight there.
  prove every at in 0..levels.size {
    @per_flight * (levels[at] - start).abs() + @per_look <= times[..at + 1].sum()
  }

  times
}

// The first `reachable` of the `stops` can be done before the smoke thins.
pub data Forecast { stops: Int, reachable: Int, needed: Int, smoke_left: Int }

pub fn Forecast.fits(self) -> Bool { @needed <= @smoke_left }

pub fn Forecast.misses_a_stop(self) -> Bool { @reachable < @stops }

// The sealing comes ahead of the first leg.
pub fn forecast(sealing: Int, legs: [Int], smoke_left: Int) -> Forecast {
  require smoke_left >= 0
  claim result.needed == sealing + legs.sum()
  claim result.fits() == (sealing + legs.sum() <= smoke_left)
  claim 0 <= result.reachable <= legs.size
  claim result.reachable == 0 or sealing + legs[..result.reachable].sum() <= smoke_left
  claim result.reachable == legs.size or sealing + legs[..result.reachable + 1].sum() > smoke_left
  claim (result.reachable == legs.size) == (result.fits() or legs.is_empty())

  var reachable = legs.size
  while reachable > 0 and sealing + legs[..reachable].sum() > smoke_left { reachable -= 1 }
  Forecast { stops: legs.size, reachable, needed: sealing + legs.sum(), smoke_left }
}

// Writes a time as a stopwatch does.
pub fn clock_text(seconds: Int) -> Text { "{seconds / 60}:{(seconds % 60).zero_pad(2)}" }

// Reads "4:30", or else a bare number, each of which is `unit` seconds.
pub fn read_time(text: Str, unit: Int) -> Int? {
  (first, rest) = text.trim().cut(':')
  count = Int(try u16.of(try first.parse_digits(10)))
  second = rest else return count * unit
  seconds = try second.parse_digits(10)
  if second.size == 2 and seconds < 60 { count * 60 + seconds } else { none }
}
