// The company's figures, and the buttons that are always to hand.
import icons { Icon }
import widgets/dialog
import ../game/game { reserve, wagon_price }
import ../rules/railway { tarn_capacity }
import ./clock { Speed }
import ./desk
import ./keeping
import ./landmarks { Cover }
import ./moves
import ./session

pub view Ledger() {
  <section class="panel {Cover.ledger.class}" aria-label="The company">
    <h1>"Downhill Pays for Uphill"</h1>
    <dl>
      <div><dt>"Funds"</dt><dd>"£{session.game.funds.with_commas()}"</dd></div>
      <div><dt>"Shipped"</dt><dd>{session.game.shipped().with_commas()}</dd></div>
      <div><dt>"Wagons"</dt><dd>"{session.game.railway.books.fleet}"</dd></div>
      <div>
        <dt>"Tarn"</dt><dd>"{(session.game.railway.tarn * 100).ceil_div(tarn_capacity)}%"</dd>
      </div>
    </dl>
    <div class="rate">
      if session.game.returns.rate_in_tenths() is some(tenths) {
        <p><b>"{tenths / 10}.{tenths % 10}"</b>" loads a minute"</p>
      } else {
        <p class="muted">"No returns yet"</p>
      }
      <button
        id="returns-button"
        class="small"
        aria-expanded={desk.is_showing_returns}
        on.click={desk.toggle_returns()}
      >
        "Returns"
      </button>
    </div>
    <div class="goal">
      if session.game.next_goal() is some(goal) {
        <h2>{goal.title}</h2>
        <p>{goal.hint}</p>
      } else {
        <h2>"The whole mountain is at work"</h2>
        <p>"Now see how few of the sluices you can leave open."</p>
      }
    </div>
    if clock.is_just_back {
      <p class="notice" role="status">
        "Your saved game is back, and is paused. Press Play to go on."
      </p>
    }
    if keeping.standing is :failing {
      <p class="notice trouble" role="alert">
        "The game isn't being saved. The browser's storage is full, or turned off."
      </p>
    }
  </section>
}

// There's nothing else to be done in this tab, so Escape doesn't close it.
pub view GoneElsewhere() {
  if keeping.standing is not :overtaken { return }
  <dialog.AlertDialog aria-label="The game has gone on elsewhere" on.close={}>
    <h2>"The game has gone on elsewhere"</h2>
    <p>"Another tab has saved it, so this one is paused and can't be played."</p>
    <footer>
      <button class="primary" on.click={session.bring_back()}>"Carry on from that save"</button>
    </footer>
  </dialog.AlertDialog>
}

fn icon_for(speed: Speed) -> icons.Drawing {
  match speed {
    :paused => icons.pause
    :normal => icons.play
    :fast => icons.fast_forward
  }
}

pub view Toolbar(on.help) {
  <div class="panel {Cover.toolbar.class}">
    <div class="segmented" role="group" aria-label="Speed">
      for speed in Speed.all {
        <button
          aria-label={speed.label}
          data-tip={speed.label}
          aria-pressed={clock.speed == speed}
          on.click={clock.set_speed(speed)}
        >
          <Icon name={icon_for(speed)}/>
        </button>
      }
    </div>
    <button class="buy" disabled={not session.game.can_buy_wagon()} on.click={moves.buy_wagon()}>
      if session.game.is_down_to_reserve() {
        "Keeping £{reserve} for lines"
      } else {
        "Buy a wagon, £{wagon_price}"
      }
    </button>
    <button class="ghost new-game" aria-label="New game" on.click={session.offer_new_game()}>
      <Icon name={icons.rotate_ccw}/><span>"New game"</span>
    </button>
    <button
      class="ghost icon"
      aria-label="How it works"
      data-tip="How it works"
      on.click={on.help()}
    >
      <Icon name={icons.circle_question_mark}/>
    </button>
  </div>
}
