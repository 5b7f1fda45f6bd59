// The words and buttons that lie over the picture.
import icons { Icon }
import shading { vec2 }
import ./money/coins { Kind }
import ./pointer
import ./readout { Readout, money }
import ./screen
import ./session { send }
import ./shop { Toy }

// The labels are sized in ems, so that they grow with the picture. An em is this many of the
// world's millimeters, and `em_size` gives that in hundredths of the window's width.
const em: F32 = 10
live em_size = 100 * em / screen.layout.view.size.x

// Inside this, the origin is the layout's `shop`.
pub view ShopLabels(readout: Readout) {
  origin = screen.layout.to_window(screen.layout.shop) * 100

  <div class="shop" style.left="{origin.x}%" style.top="{origin.y}%" style.font-size="{@em_size}vw">
    if readout.is_shelf_full {
      for toy in Toy.all {
        <ToyButton toy={toy} is_open={readout.can_try_again or session.player.is_watching}/>
      }
    }
    <Speech readout={readout}/>
    <p class="price">
      <small>{readout.toy.title}</small>
      <strong>
        if readout.stage == :refilling { "…" } else { {money(readout.price)} }
      </strong>
    </p>
    for kind in Kind.all {
      <ColumnButton
        kind={kind}
        count={Int(readout.columns.of(kind))}
        is_open={readout.stage == :shaking}
      />
    }
  </div>
}

view Speech(readout: Readout) {
  is_spoiled = readout.verdict.is_spoiled()

  <div class="speech" class.spoiled={is_spoiled} class.exact={readout.verdict == :exact}>
    <p role="status">{readout.speech()}</p>
    if readout.verdict == :exact {
      <p class="stars" role="img" aria-label={readout.score.with_noun("star", "stars")}>
        {"★".repeat(readout.score)}
      </p>
    }
    if is_spoiled {
      <button class="primary" on.click={send(:put_back_spares)}>
        <Icon name={icons.undo_2}/>
        "Put back the spare coins"
      </button>
    }
  </div>
}

// In ems, a column's button has room for its label and a margin, and then for each coin, taken to
// be as thick as a nickel. One with few coins is still tall enough for a finger.
fn column_height(count: Int) -> F64 {
  (label_room, coin_room, shortest) = (3.0, 0.56, 6.9)
  max(shortest, label_room + F64(count) * coin_room)
}

// The button covers its column, so that a tap on the coins puts one back.
view ColumnButton(kind: Kind, count: Int, is_open: Bool) {
  <button
    class="plain column"
    style.left="{(screen.layout.column(kind).x - screen.layout.shop.x) / em}em"
    style.height="{column_height(count)}em"
    aria-label="Put back a {kind.name}"
    disabled={count == 0 or not is_open}
    on.pointerdown={pointer.press_button(event, kind)}
    on.click={pointer.click_button(event, :put_back(kind))}
  >
    <span>"{count}×{kind.cents}¢"</span>
  </button>
}

// The button covers a toy and its stars. It isn't `disabled`, or the first coin out would take the
// focus from someone who plays by the keys.
view ToyButton(toy: Toy, is_open: Bool) {
  foot = (screen.layout.on_shelf(toy) - screen.layout.shop) / em

  <button
    class="plain toy"
    style.left="{foot.x}em"
    style.top="{foot.y}em"
    aria-label="Try the {toy.title} again"
    aria-disabled={not is_open}
    on.pointerdown={pointer.press_button(event, none)}
    on.click={if is_open { pointer.click_button(event, :try_again(toy)) }}
  ></button>
}

pub view Totals(readout: Readout) {
  <dl class="totals">
    <div><dt>"In the pig"</dt><dd>{money(readout.in_pig)}</dd></div>
    <div><dt>"Counter"</dt><dd>{money(readout.columns.cents())}</dd></div>
    <div><dt>"Shop’s jar"</dt><dd>{money(readout.in_jar)}</dd></div>
    <div><dt>"In all"</dt><dd>{money(readout.total())}</dd></div>
  </dl>
}

// This is over the pig until the player has had a go. In a show it's above the shelf, where it
// hides no coin.
pub view Hint() {
  is_watching = session.player.is_watching

  if is_watching or session.player.is_newcomer() {
    place = if is_watching { screen.layout.shelf() - vec2(20, 80) } else { vec2(0, -215) }
    at = screen.layout.to_window(place) * 100
    <p class="hint" style.left="{at.x}%" style.top="{at.y}%" style.font-size="{@em_size}vw">
      if is_watching {
        "This is only a show. Grab the pig to get your own game back."
      } else {
        "Drag the pig sideways to tip it, and up and down to shake it."
      }
    </p>
  }
}

// This is up among the bunting, unless a show's words are there, as they are in a tall window.
pub view Unsaved() {
  makes_way = session.player.is_watching and screen.layout.is_tall
  top = if makes_way { screen.layout.to_window(vec2(0, -230)).y * 100 } else { 0 }

  <p class="unsaved" role="alert" style.top="{top}%">"This browser won’t save your game."</p>
}
