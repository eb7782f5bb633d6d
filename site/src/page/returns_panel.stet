// The returns, as a chart and a row for each quarry and line.
import fields
import shading { Vec2 }
import extra/data_table { column }
import ../game/places { Gallery }
import ../game/returns { charted_minutes, minute_ticks }
import ../scene/lens { place_of }
import ./desk { Pick }
import ./inspector { Card }
import ./reports
import ./session
import ./viewport

pub view Panel() {
  live minutes = session.game.returns.whole_minutes().size

  if not desk.is_showing_returns { return }
  <Card title="The returns" id="returns" autofocus>
    if @minutes == 0 {
      <p>"There are no returns until a whole minute has been played."</p>
    } else {
      <Chart loads={session.game.returns.chart()} last_minute={session.game.tick / minute_ticks}/>
      <h3>"In the last {if @minutes == 1 { "minute" } else { "{@minutes} minutes" }}"</h3>
      <Quarries/>
      <Lines/>
    }
  </Card>
}

view Chart(loads: [Size], last_minute: Int) {
  live most = loads.max() else 0
  live first_minute = last_minute - loads.size + 1

  <figure class="chart">
    <figcaption>"Loads shipped each minute" <span class="muted">"Most: {@most}"</span></figcaption>
    <div class="bars" role="img" aria-label="A bar for each minute. The figures follow.">
      for k, shipped in loads key k {
        <span
          style.width="{100.0 / F64(charted_minutes)}%"
          style.height="{shipped * 100 / max(@most, 1)}%"
        ></span>
      }
    </div>
    <div class="minutes muted" style.width="{100.0 * F64(loads.size) / F64(charted_minutes)}%">
      <span>"Minute {@first_minute}"</span>
      if loads.size > 1 { <span>"Minute {last_minute}"</span> }
    </div>
    <details>
      <summary>"The chart's figures"</summary>
      <ul>
        for k, shipped in loads key k {
          <li>"Minute {@first_minute + k}: " <b>"{shipped}"</b></li>
        }
      </ul>
    </details>
  </figure>
}

// The panel that takes the place of the returns gets the focus too.
fn choose(chosen: Pick, at: Vec2) {
  desk.pick(chosen)
  viewport.center_if_outside(at)
  Window.focus("inspector")
}

data QuarryRow { gallery: Gallery, order: Text, cut: Int }
QuarryRow is fields.Fields

view Quarries() {
  live rows = Gallery.all.map(gallery => QuarryRow {
    gallery,
    order: session.game.order_for(gallery).state,
    cut: session.game.returns.cut_at(gallery),
  })

  live columns = [
    column("gallery", "Quarry", sortable: false),
    column("order", "Order", sortable: false),
    column("cut", "Loads cut", sortable: false),
  ]
  live table = data_table.table(@rows, row => row.gallery.name, @columns)

  <data_table.Table table={@table} label="Quarries" class="quarries" cards={false}>
    view cell(row, field) {
      if field == "gallery" {
        spot = row.gallery.spot
        <button class="link row-link" on.click={choose(:ledge(spot), place_of(spot))}>
          {row.gallery.title}
        </button>
      } else {
        "{@table.cell_text(row, field)}"
      }
    }
  </data_table.Table>
}

data LineRow { title: Text, runs: Int, down: Int, up: Int, water: Int }
LineRow is fields.Fields

fn choose_line(title: Str) {
  route = session.game.railway.lines.first_where(
    line => reports.title_of(line.route) == title
  )?.route else return
  choose(:line(route), place_of(route.head).mix(place_of(route.foot), 0.5))
}

view Lines() {
  live rows = session.game.returns.thirstiest_first(session.game.railway.lines)
    .map(((route, traffic)) => LineRow {
      title: reports.title_of(route),
      runs: traffic.runs,
      down: traffic.down,
      up: traffic.up,
      water: traffic.water,
    })

  live columns = [
    column("title", "Line", sortable: false, cell_class: "wrap"),
    column("runs", "Runs", sortable: false),
    column("down", "Down", sortable: false),
    column("up", "Up", sortable: false),
    column("water", "Water", sortable: false),
  ]
  live table = data_table.table(@rows, row => row.title, @columns)

  <data_table.Table
    table={@table}
    label="Lines"
    class="lines"
    empty="There are no lines."
    cards={false}
  >
    view cell(row, field) {
      if field == "title" {
        <button class="link row-link" on.click={choose_line(row.title)}>{row.title}</button>
      } else {
        "{@table.cell_text(row, field)}"
      }
    }
  </data_table.Table>
  if @rows.size > data_table.Query {}.page_size {
    <data_table.Footer table={@table} label="Pages of lines"/>
  }
  <p class="muted">"Down and Up count wagons, and Water is in cwt."</p>
}
