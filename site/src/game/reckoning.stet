// What the returns ought to count, for the claims. None of this is ever run.
import ../rules/line { Line }
import ../rules/survey { Route }
import ./game { Game }
import ./places { Gallery }
import ./returns { Minute, Traffic }
import ./village { Quarry }

pub type Measure = runs | down | up | water

// Anything that the returns count.
pub type Figure = shipped | cut(Gallery) | traffic(Route, Measure)

pub spec fn amount(minute: Minute, figure: Figure) -> Int {
  match figure {
    :shipped => minute.shipped
    :cut(gallery) => minute.cut.get(gallery) else 0
    :traffic(route, measure) => if minute.traffic.get(route) is some(traffic) {
      measured(traffic, measure)
    } else {
      0
    }
  }
}

pub spec fn measured(traffic: Traffic, measure: Measure) -> Int {
  match measure {
    :runs => traffic.runs
    :down => traffic.down
    :up => traffic.up
    :water => traffic.water
  }
}

// What a line's next tick adds to a figure, which is nothing unless it brings a run to its end.
pub spec fn carried(line: Line, figure: Figure) -> Int {
  :traffic(route, measure) = figure else return 0
  run = line.run else return 0
  if route != line.route or run.elapsed + 1 < route.ticks { return 0 }
  match measure {
    :runs => 1
    :down => run.down.size
    :up => run.up.size
    :water => run.water
  }
}

pub spec fn won(quarries: [Quarry], figure: Figure) -> Int {
  quarries.sum(quarry => if figure == :cut(quarry.gallery) { quarry.won } else { 0 })
}

// What happened in one step, going by the books, the quarries and the lines.
pub spec fn happened(was: Game, now: Game, figure: Figure) -> Int {
  match figure {
    :shipped => now.shipped() - was.shipped()
    :cut(_) => won(now.quarries, figure) - won(was.quarries, figure)
    :traffic(_, _) => was.railway.lines.sum(line => carried(line, figure))
  }
}
