// The panel about the line or the place that has been picked.
import icons { Icon }
import ../game/places { Gallery, name_of }
import ../game/planning
import ../game/standing_orders { Order }
import ../rules/brakeman { Rig }
import ../rules/line { Line }
import ../rules/survey { Spot }
import ./desk
import ./keyboard
import ./landmarks { Cover }
import ./moves
import ./reports { Balance }
import ./session

pub view Inspector() {
  picked = desk.picked else return

  match picked {
    :ledge(spot) => <Card title={name_of(spot)} id="inspector"><AboutPlace spot={spot}/></Card>
    :line(route) => {
      at = session.game.line_number(route) else return
      <Card title={reports.title_of(route)} id="inspector">
        <AboutLine line={session.game.railway.lines[at]}/>
      </Card>
    }
  }
}

pub view Card(title: Str, children: view(), ...section) {
  <section class="panel {Cover.inspector.class}" aria-label={title} tabindex="-1" ...>
    <header>
      <h2>{title}</h2>
      <button class="ghost icon small" aria-label="Close" on.click={desk.close_panel()}>
        <Icon name={icons.x}/>
      </button>
    </header>
    children()
  </section>
}

view AboutLine(line: Line) {
  <p class="report">{reports.about_line(line, session.game.railway.tarn)}</p>
  if line.route.gear is :rope(rig) {
    <Scales balance={reports.balance_of(line)} rig={rig}/>
    <p class="muted queues">
      "Waiting: {line.head.size} at the head, {line.foot.size} at the foot"
    </p>
    <label>
      <input
        type="checkbox"
        role="switch"
        checked={line.is_sluice_open}
        on.change={moves.set_sluice(line.route, checked)}
      />
      "Draw water when stalled"
    </label>
    <label>
      <input
        type="checkbox"
        role="switch"
        checked={line.makes_up_sets}
        on.change={moves.switch_sets(line.route, checked)}
      />
      "Make up sets of three"
    </label>
  }
  <button class="small" on.click={moves.dismantle(line.route)}>
    "Dismantle, for £{line.route.cost} back"
  </button>
}

// The full width of each bar is the rope's limit.
view Scales(balance: Balance, rig: Rig) {
  fn width(weight: Int) -> Int { weight * 100 / rig.rope_limit }

  <div class="scales">
    <p>
      "Down: {balance.wagons}" if balance.water > 0 { " + {balance.water} water" }
    </p>
    <div class="bar">
      <span class="stone" style.width="{width(balance.wagons)}%"></span>
      <span class="water" style.width="{width(balance.water)}%"></span>
    </div>
    <div class="bar">
      <span class="rising" style.width="{width(balance.rising)}%"></span>
      <span class="friction" style.width="{width(rig.friction)}%"></span>
    </div>
    <p>"Up: {balance.rising} + {rig.friction} friction"</p>
    <p class="muted limit">"Rope: {rig.rope_limit} cwt"</p>
  </div>
}

// The buttons do all that the pointer can, for anyone who's using the keyboard.
view AboutPlace(spot: Spot) {
  live railway = session.game.railway

  <p class="report">{reports.about_place(session.game, spot)}</p>
  if places.gallery_at(spot) is some(gallery) { <OrderButtons gallery={gallery}/> }
  <div class="choices">
    for line in @railway.lines.filter(line => line.route.touches(spot))
        key reports.title_of(line.route) {
      <button class="small" on.click={desk.pick(:line(line.route))}>
        "See the line to {name_of(line.route.other_end(spot))}"
      </button>
    }
    for other in planning.ledges(@railway) key name_of(other) {
      route = planning.plan(@railway, spot, other) catch _ { continue }
      <button
        class="small ghost"
        disabled={route.cost > session.game.funds}
        on.click={moves.build(spot, other)}
      >
        <Icon name={icons.plus}/>"Build to {name_of(other)}, £{route.cost}"
      </button>
    }
    <button class="small ghost" on.click={keyboard.begin_line(spot)}>
      <Icon name={icons.keyboard}/>"Draw a line with the arrow keys"
    </button>
  </div>
}

view OrderButtons(gallery: Gallery) {
  <div class="segmented orders" role="group" aria-label="Order for {gallery.title}">
    for order in Order.all {
      <button
        aria-pressed={session.game.order_for(gallery) == order}
        on.click={moves.give_order(gallery, order)}
      >
        {order.label}
      </button>
    }
  </div>
}
