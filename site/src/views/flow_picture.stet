// The picture of how the client's accounts flow into the firm's categories.
import unicode
import ../books/category { CategoryId }
import ../exports/flow { Band, Flow, Ribbon }
import ../mapping/statement { Figure }

const most_ribbons = 400

const width = 680.0
const left_edge = 220.0
const right_edge = 495.0
const bar_width = 6.0

// Even the smallest amount gets a hairline.
fn drawn_height(band: Band) -> F64 { max(band.height, 1.2) }

fn outline(ribbon: Ribbon) -> Text {
  (from, to, height) = (ribbon.from.top, ribbon.to.top, drawn_height(ribbon.from))
  bend = (left_edge + right_edge) / 2.0
  upper = "M {left_edge} {from} C {bend} {from} {bend} {to} {right_edge} {to}"
  lower = "C {bend} {to + height} {bend} {from + height} {left_edge} {from + height}"
  "{upper} v {height} {lower} Z"
}

pub view FlowPicture(figures: [Figure], open: CategoryId, on.open: CategoryId) {
  live picture = Flow.of(figures)

  if @picture.ribbons.size > most_ribbons {
    <p class="empty">"This client has too many accounts to draw."</p>
    return
  }

  <div class="ends muted">
    <span>"The client's accounts"</span><span>"The firm's categories"</span>
  </div>
  <div class="scroller">
    <svg
      viewBox="0 0 {width} {@picture.height}"
      role="group"
      aria-label="The client's accounts, flowing into the firm's categories"
    >
      for account in @picture.accounts {
        <g
          class="account"
          class.open={@picture.ribbons.any(it => it.line == account.line and it.category == open)}
        >
          <text x={left_edge - bar_width * 2.0} y={account.band.middle()}>
            {unicode.truncate(account.title, 31)}
          </text>
          <rect
            x={left_edge - bar_width}
            y={account.band.top}
            width={bar_width}
            height={drawn_height(account.band)}
          />
        </g>
      }
      for target in @picture.categories {
        category = target.category
        <g
          class="target section-{category.section.name}"
          class.open={category.id == open}
          role="button"
          tabindex="0"
          aria-label="Trail of {category.label}"
          on.click={on.open(category.id)}
          on.keydown.enter={on.open(category.id)}
          on.keydown.space.prevent={on.open(category.id)}
        >
          <title>{category.label}</title>
          for i, ribbon in @picture.ribbons.filter(it => it.category == category.id) key i {
            <path d={outline(ribbon)}/>
          }
          <rect
            x={right_edge}
            y={target.band.top}
            width={bar_width}
            height={drawn_height(target.band)}
          />
          <text x={right_edge + bar_width * 2.0} y={target.band.middle()}>
            {unicode.truncate(category.label, 26)}
          </text>
        </g>
      }
    </svg>
  </div>
}
