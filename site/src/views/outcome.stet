// What a decision does to a subscription's year, and how its saving adds up.
import locale
import time { Date }
import ../rules/breakdown { Receipt }
import ../rules/dates { last_day_of_year_from, year_later }
import ../rules/decision { Entry }
import ../rules/ledger { Ledger, Line }
import ../rules/subscription { Id }
import ../state { money }
import ../wording

pub table Mark | label: Str {
  unavoidable  | "Too late to avoid"
  paid         | "Charged"
  reduced      | "Reduced"
  avoided      | "Avoided"
  fee          | "Exit fee"
}

pub fn mark_of(line: Line) -> Mark {
  match line.kind {
    :unavoidable => :unavoidable
    :exit_fee => :fee
    :renewal if line.saving() <= 0 => :paid
    :renewal => if line.after == 0 { :avoided } else { :reduced }
  }
}

fn describe(line: Line) -> Text {
  mark = mark_of(line)
  "{mark.label}: {money(if mark == :avoided { line.before } else { line.after })} on {locale.date(line.day)}"
}

fn percent_through_year(day: Date, today: Date) -> F64 {
  100.0 * F64(time.days_between(today, day)) / F64(time.days_between(today, year_later(today)))
}

pub view Outcome(entry: Entry) {
  live id = entry.subscription.id
  live ledger = state.ledger_for(:change_to(@id))
  live lines = @ledger.lines.filter(line => line.id == @id)

  <Timeline lines={@lines}/>
  for errand in state.errands.filter(it => it.entry.subscription.id == @id) key errand.stage {
    <section class="outcome" aria-label="What this saves">
      <p>{wording.outcome(errand)}</p>
      if wording.request(errand) != "" { <span class="request">{wording.request(errand)}</span> }
      <Sums
        ledger={if entry.cancellation is none { @ledger } else { state.ledger_for(errand.scope()) }}
        id={@id}
      />
      if errand.entry.cancellation is none { <StillToPay lines={@lines}/> }
    </section>
  }
}

view Timeline(lines: [Line]) {
  <figure class="timeline" class.dense={lines.size > 14}>
    <div class="track">
      for i, line in lines key i {
        <span
          class="mark mark-{mark_of(line).name}"
          style.left="{percent_through_year(line.day, state.today)}%"
          role="img"
          aria-label={describe(line)}
          data-tip={describe(line)}
        ></span>
      }
    </div>
    <figcaption>
      <span>"Today"</span>
      <span class="legend">
        for mark in Mark.all {
          count = lines.count(line => mark_of(line) == mark)
          if count > 0 {
            <span><i class="mark mark-{mark.name}"></i>"{count} {mark.label.lower_ascii()}"</span>
          }
        }
      </span>
      <span>{locale.date(last_day_of_year_from(state.today))}</span>
    </figcaption>
  </figure>
}

view Sums(ledger: Ledger, id: Id) {
  receipt = Receipt(ledger, id)

  <dl class="receipt">
    <div><dt>"Charges avoided"</dt><dd>{money(receipt.avoided)}</dd></div>
    if receipt.exit_fee != 0 {
      <div><dt>"Exit fee"</dt><dd>{money(-receipt.exit_fee)}</dd></div>
    }
    for other, amount in receipt.lost_discounts {
      <div><dt>"Discount lost on {state.name_of(other)}"</dt><dd>{money(-amount)}</dd></div>
    }
    <div class="total" class.loss={ledger.saving() < 0}>
      <dt>"True saving in the coming year"</dt>
      <dd>{money(ledger.saving())}</dd>
    </div>
  </dl>
}

view StillToPay(lines: [Line]) {
  unavoidable = lines.filter(line => line.kind == :unavoidable)

  if not unavoidable.is_empty() {
    <small class="muted">
      "You still pay {money(unavoidable.sum(line => line.after))} that it's too late to avoid. "
      "That isn't counted as saved."
    </small>
  }
}
