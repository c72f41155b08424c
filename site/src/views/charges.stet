// Every charge in the coming year, so that anyone can check the saving for themselves.
import fields
import locale
import time { Date }
import extra/data_table { DataTable, column }
import ../rules/ledger { Line }
import ../state { money }
import ./outcome { mark_of }

data Charge { number: Int, day: Date, name: Text, note: Text, before: Int, after: Int, saved: Int }

Charge is fields.Fields

// A cheaper plan can cost more than an offer that has yet to end.
fn is_on_dearer_plan(line: Line) -> Bool {
  entry = state.home.find(line.id) else return false
  entry.effect(state.today).service_on(line.day) is :cheaper(plan)
    and plan.price > entry.subscription.price_on(line.day)
}

fn note_for(line: Line) -> Str {
  if line.kind == :exit_fee or line.saving() >= 0 { return mark_of(line).label }
  if is_on_dearer_plan(line) { "Plan costs more" } else { "Discount lost" }
}

fn charge_for(number: Int, line: Line) -> Charge {
  Charge {
    number,
    day: line.day,
    name: state.name_of(line.id),
    note: note_for(line),
    before: line.before,
    after: line.after,
    saved: line.saving(),
  }
}

pub view Charges() {
  live charges = List.filled_by(state.ledger.lines.size, i => charge_for(i, state.ledger.lines[i]))
  live columns = [
    column("day", "Date"),
    column("name", "Subscription", filter: true),
    column("note", "What happens", filter: true),
    column("before", "With no changes", searchable: false),
    column("after", "With your changes", searchable: false),
    column("saved", "Saved", searchable: false),
  ]
  live table =
    data_table.table(@charges, charge => "{charge.number}", @columns, default_sort: "day")
  live matching = @table.matching_rows()

  <section class="panel stack charges">
    <h2>"Every charge in the coming year"</h2>
    <DataTable table={@table} label="Charges" empty="Nothing is charged in the coming year.">
      view cell(charge, field) {
        match field {
          "day" => "{locale.date(charge.day)}"
          "before" => "{money(charge.before)}"
          "after" => "{money(charge.after)}"
          "saved" => <span class.success={charge.saved > 0} class.danger={charge.saved < 0}>
            {money(charge.saved)}
          </span>
          else => "{@table.cell_text(charge, field)}"
        }
      }
    </DataTable>
    <dl class="receipt">
      <div>
        <dt>"{@matching.size.with_noun("row", "rows")}, with no changes"</dt>
        <dd>{money(@matching.sum(charge => charge.before))}</dd>
      </div>
      <div><dt>"With your changes"</dt><dd>{money(@matching.sum(charge => charge.after))}</dd></div>
      saved = @matching.sum(charge => charge.saved)
      <div class="total" class.loss={saved < 0}><dt>"Difference"</dt><dd>{money(saved)}</dd></div>
    </dl>
  </section>
}
