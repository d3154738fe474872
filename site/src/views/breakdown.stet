// One bill: everyone's share, and how it comes about in each stretch of days.
import icons { Icon }
import ../rules/house { BillKind }
import ../rules/split { Charge, Split }
import ../rules/stretches { Stretch }
import ../state/drafts
import ../state/editor
import ../state/ledger
import ../state/selection
import ./payers { payer_color, payer_name }
import ./story { rule_used, units_used, who_is_left_out, who_was_there }
import ./wording { day_count, money, person_name, span_text }

pub view Breakdown() {
  <section id="breakdown" class="panel breakdown" aria-label="Breakdown">
    if selection.split?.value is some(split) {
      <Heading split={split}/>
      <Shares split={split}/>
      <h3 class="group-title">"Stretch by stretch"</h3>
      <ol class="stretches" key={split.bill.id} on.pointerleave={selection.point_at(none)}>
        for at in 0..split.stretches.size { <StretchItem split={split} at={at}/> }
      </ol>
    } else {
      <h2>"No bills in view"</h2>
      <p class="muted">
        "Add a bill, and everyone’s share of it appears here, stretch by stretch."
      </p>
    }
  </section>
}

view Heading(split: Split) {
  bill = split.bill

  <header>
    <h2>{bill.name}</h2>
    <button
      class="ghost small"
      data-tip="Add this bill for the next period"
      on.click={editor.open(:bill(drafts.repeated_bill(bill)))}
    >
      <Icon name={icons.repeat}/>"Repeat"
    </button>
    <button class="ghost small" on.click={editor.open(:bill(drafts.of_bill(bill)))}>
      <Icon name={icons.pencil}/>"Edit"
    </button>
  </header>
  <p class="muted summary">
    "{span_text(bill.span)} · {day_count(bill.span)}"
    <br/>
    "Divided by {bill.kind.follows}"
    if bill.paid_by is some(person) { " · paid by {person_name(person)}" }
  </p>
  if bill.kind == :usage { <p class="muted spread">{bill.spread.title}</p> }
  if who_is_left_out(ledger.house, bill.left_out) is some(text) { <p class="left-out">{text}</p> }
}

view Shares(split: Split) {
  live largest = split.cents().max() else 0

  <ul id="shares" class="shares">
    for payer, share in split.shares key payer {
      if share.cents == 0 { continue }
      <li class="color-{payer_color(payer)}">
        <span class="name">{payer_name(payer)}</span>
        <span class="band" style.width="{100.0 * F64(share.cents) / F64(@largest)}%"></span>
        <span class="figure">{money(share.cents)}</span>
        if split.standing is some(standing) {
          <TwoParts standing={standing.shares[payer].cents} usage={split.main.shares[payer].cents}/>
        }
      </li>
    }
    <li class="sum">
      <span class="name">"Total"</span>
      <span class="figure">{money(split.cents().sum())}</span>
      if split.standing is some(standing) {
        <TwoParts standing={standing.amount} usage={split.main.amount}/>
      }
    </li>
  </ul>
}

view TwoParts(standing: Size, usage: Size) {
  <small class="muted two-parts">"{money(standing)} standing + {money(usage)} usage"</small>
}

view StretchItem(split: Split, at: Size) {
  stretch = split.stretches.get(at) else return
  period = split.periods[stretch.period]

  <li on.pointerenter={selection.point_at(at)}>
    if split.bill.meter is not none and stretch.span.first == period.span.first {
      <p class="period">{units_used(period)}</p>
    }
    <h4>
      <span>{span_text(stretch.span)} " " <small>{day_count(stretch.span)}</small></span>
      <span>{money(split.cents_in(at).sum())}</span>
    </h4>
    <p class="muted who">{who_was_there(ledger.house, split.bill.kind, stretch.roll)}</p>
    if rule_for(split, stretch) is some(rule) { <p class="rule">{rule}</p> }
    if split.standing is some(standing) {
      <Amounts charge={standing} stretch={at} label="Standing"/>
      <Amounts charge={split.main} stretch={at} label="Usage"/>
    } else {
      <Amounts charge={split.main} stretch={at}/>
    }
  </li>
}

// Where nothing was used, only a standing part is left for a rule to divide.
fn rule_for(split: Split, stretch: Stretch) -> Text? {
  is_unused = split.periods[stretch.period].used == 0
  if is_unused and split.standing is none { return none }
  kind: BillKind = if is_unused { :standing } else { split.bill.kind }
  rule_used(ledger.house, kind, split.bill.left_out, stretch)
}

view Amounts(charge: Charge, stretch: Size, label: Str = "") {
  parts = charge.parts.get(stretch) else return

  if parts.all(it => it.is_zero()) { return }

  <p class="amounts">
    if not label.is_empty() { <span class="muted part">{label}</span> }
    for payer, share in charge.shares key payer {
      if parts[payer].is_zero() { continue }
      <span class="dotted color-{payer_color(payer)}">
        "{payer_name(payer)} {money(share.by_stretch[stretch])}"
      </span>
    }
  </p>
}
