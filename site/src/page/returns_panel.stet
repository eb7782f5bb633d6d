// The returns, as a chart and a row for each quarry and line.
import ../game/returns { charted_minutes, minute_ticks }
import ./inspector { Card }
import ./session

pub view Panel() {
  live minutes = session.game.returns.covered.size

  if not session.is_showing_returns { return }
  <Card title="The returns" id="returns" autofocus>
    if @minutes == 0 {
      <p>"There are no returns until a whole minute has been played."</p>
    } else {
      <Chart loads={session.game.returns.chart()} last_minute={session.game.tick / minute_ticks}/>
    }
  </Card>
}

view Chart(loads: [Size], last_minute: Int) {
  live most = loads.max() else 0

  <figure class="chart">
    <figcaption>"Loads shipped each minute" <span class="muted">"Most: {@most}"</span></figcaption>
    <div class="bars" role="img" aria-label="A bar for each minute. The figures follow.">
      for k, shipped in loads key k {
        <span
          style.width="{100.0 / F64(charted_minutes)}%"
          style.height="{shipped * 100 / max(@most, 1)}%"
        ></span>
      }
    </div>
    <details>
      <summary>"The chart's figures"</summary>
      <ul>
        for k, shipped in loads key k {
          <li>"Minute {last_minute - loads.size + 1 + k}: " <b>"{shipped}"</b></li>
        }
      </ul>
    </details>
  </figure>
}
