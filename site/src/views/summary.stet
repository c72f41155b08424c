// The saving from all the changes together, and the year's charges month by month.
import icons { Icon }
import locale
import ../place
import ../rules/breakdown { MonthTotal, by_month }
import ../rules/dates { last_day_of_year_from }
import ../state { money }

pub view Summary() {
  var is_unfolded = false
  live saving = state.ledger.saving()
  live reviewed = state.items.size - place.undecided.size

  <section class="summary" class.unfolded={@is_unfolded} aria-label="The coming year">
    <div class="figures">
      <h2>
        if @saving < 0 { "Extra cost in the coming year" } else { "True saving in the coming year" }
      </h2>
      <p class="saving" class.loss={@saving < 0} role="status">{money(@saving.abs())}</p>
      <p class="totals">
        "You'll pay {money(state.ledger.after())}"
        if @saving != 0 { " instead of {money(state.ledger.before())}" }
        " through {locale.date(last_day_of_year_from(state.today))}."
      </p>
      <p class="progress">
        <span class="meter">
          <span style.width="{100 * @reviewed / max(state.items.size, 1)}%"></span>
        </span>
        "{@reviewed} of {state.items.size} reviewed"
      </p>
    </div>
    <button
      class="plain fold"
      aria-expanded={@is_unfolded}
      on.click={@is_unfolded = not @is_unfolded}
    >
      "Chart"<Icon name={if @is_unfolded { icons.chevron_up } else { icons.chevron_down }}/>
    </button>
    <Chart months={by_month(state.ledger, state.today)}/>
  </section>
}

fn describe(total: MonthTotal) -> Text {
  charges = "{locale.date(total.month.first_day(), :month_and_year)}: {money(total.after)}"
  if total.after == total.before { charges } else { "{charges} instead of {money(total.before)}" }
}

view Chart(months: [MonthTotal]) {
  live tallest = months.map(it => max(max(it.before, it.after), 1)).max() else 1

  <figure class="chart">
    <figcaption>
      <span><i class="before"></i>"With no changes"</span>
      <span><i class="after"></i>"With your changes"</span>
    </figcaption>
    <div class="months">
      for i, total in months key i {
        <div class="month" role="img" aria-label={describe(total)} data-tip={describe(total)}>
          <div class="bars">
            <span class="before" style.height="{100 * total.before / @tallest}%"></span>
            <span class="after" style.height="{100 * total.after / @tallest}%"></span>
          </div>
          <small>{locale.month_name(total.month.month, short: true)}</small>
        </div>
      }
    </div>
  </figure>
}
