// Where the machine goes each day, and what to order.
import icons { Icon }
import ../../share/overview { Overview }
import ../../share/wording { money }
import ./parts { BuilderName, CopyButton }
import ./run_sheet { Leg, legs_of, order_text }

pub view RunSheetTab(hire: Overview) {
  if hire.holders.is_empty() {
    <p class="empty">
      "Once days are claimed, this shows where the machine goes and what to order."
    </p>
    return
  }

  legs = legs_of(hire)

  <div class="with-aside">
    <section class="card stack">
      <h2>"Where it goes"</h2>
      <ol class="legs">
        for leg in legs { <LegRow hire={hire} leg={leg}/> }
      </ol>
      if legs.count(leg => leg.use is :kept(some(_)) | :sent_back(some(_))) > 1 {
        <p class="muted">
          "Each figure is for that gap alone, with the rest of the plan left as it is."
        </p>
      }
    </section>
    <aside class="card stack">
      <h2>"For the supplier"</h2>
      <p class="typed order">{order_text(hire)}</p>
      <div><CopyButton what="order" text={order_text(hire)}/></div>
    </aside>
  </div>
}

view LegRow(hire: Overview, leg: Leg) {
  live length = leg.length().with_noun("day", "days")

  <li class.gap={leg.use is not :turn(_)} class.sent-back={leg.use is :sent_back(_)}>
    <span class="when">
      {wording.dates(leg.first, leg.last)}
      if leg.first <= hire.today <= leg.last { <span class="badge primary">"Today"</span> }
    </span>
    <div class="what">
      match leg.use {
        :turn(id) => if hire.builder(id) is some(builder) {
          <BuilderName builder={builder} is_me={id == hire.my_id}/>
          if not builder.site.is_blank() { <small>{builder.site}</small> }
        }
        :kept(saving) => {
          <span>"Kept idle for {@length}"</span>
          <small>{comparison("Sending it back", saving)}</small>
        }
        :sent_back(saving) => {
          <span>"Back at the yard for {@length}"</span>
          <small>{comparison("Keeping it", saving)}</small>
        }
      }
    </div>
    <div class="row trucks">
      if leg.is_delivered {
        <span class="badge"><Icon name={icons.truck}/>"Delivery"</span>
      }
      if leg.is_collected {
        <span class="badge"><Icon name={icons.undo_2}/>"Pick-up"</span>
      }
    </div>
  </li>
}

fn comparison(alternative: Str, found: Int?) -> Text {
  saving = found else return "This had begun when the booking was changed."
  if saving == 0 {
    "{alternative} would cost the same."
  } else {
    "{alternative} would cost {money(saving)} more."
  }
}
