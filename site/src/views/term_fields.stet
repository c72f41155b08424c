// The groups of fields that make up a subscription's terms.
import icons { Icon }
import ../rules/edits/form { Field, Form, Problem }
import ../rules/schedule { Period }
import ../rules/subscription { Id }
import ../state

view Message(field: Field, problem: Problem?) {
  if problem is some(found) and found.field == field {
    <small class="field-error" role="alert">{found.message}</small>
  }
}

pub view BillingFields(edit form: Form, problem: Problem?) {
  <div class="fields">
    <div class="whole">
      <label>
        "Name" <input id="field-title" autofocus autocomplete="off" value={edit @form.name}/>
      </label>
      <Message field={:title} problem={problem}/>
    </div>
    <div>
      <label>
        "Price before discounts"
        <input id="field-price" inputmode="decimal" value={edit @form.price}/>
      </label>
      <Message field={:price} problem={problem}/>
    </div>
    <label>
      "Billed"
      <select value={edit @form.period}>
        for period in Period.all { <option value={period.name}>{period.label}</option> }
      </select>
    </label>
    <div>
      <label>
        if @form.has_trial { "Trial ends and billing starts" } else { "Next charge, or a past one" }
        <input
          id="field-first"
          type="date"
          value={edit @form.first}
          on.input={@form.usual_day = none}
        />
      </label>
      <Message field={:first} problem={problem}/>
    </div>
    <label class="beside">
      <input type="checkbox" checked={edit @form.has_trial}/>"It's a free trial until then"
    </label>
    if @form.has_trial {
      <div>
        <div class="joined">
          <label>
            "Notice during the trial"
            <input
              id="field-trial_notice"
              inputmode="numeric"
              placeholder="The usual notice"
              aria-describedby="trial-notice-unit"
              value={edit @form.trial_notice}
            />
          </label>
          <span id="trial-notice-unit" class="beside">"days"</span>
        </div>
        <Message field={:trial_notice} problem={problem}/>
      </div>
    }
    if not @form.possible_days().is_empty() {
      <div class="whole">
        <label>
          "In longer months, it's billed on"
          <select id="field-usual_day" value={edit @form.usual_day}>
            <option value="">"Choose a day"</option>
            for day in @form.possible_days() {
              <option value="{day}">
                if day == 31 { "the last day" } else { "the {day}th" }
              </option>
            }
          </select>
        </label>
        <Message field={:usual_day} problem={problem}/>
      </div>
    }
  </div>
}

pub view LaterPriceFields(edit form: Form, problem: Problem?) {
  for i, later in @form.later_prices {
    <div class="joined later-price">
      <label>
        "Later price" <input inputmode="decimal" value={edit @form.later_prices[i].price}/>
      </label>
      <label>"Applies from" <input type="date" value={edit @form.later_prices[i].from}/></label>
      <button
        type="button"
        class="ghost icon"
        aria-label="Remove later price {i + 1}"
        on.click={@form.later_prices.retain(it => it.row != later.row)}
      >
        <Icon name={icons.x}/>
      </button>
    </div>
  }
  <Message field={:later_prices} problem={problem}/>
  <div>
    <button id="field-later_prices" type="button" class="small" on.click={@form.add_later_price()}>
      <Icon name={icons.plus}/>"Add a later price"
    </button>
  </div>
}

pub view LeavingFields(edit form: Form, problem: Problem?) {
  <div class="fields">
    <div>
      <div class="joined">
        <label>
          "Notice needed"
          <input
            id="field-notice"
            inputmode="numeric"
            placeholder="1"
            value={edit @form.notice_length}
          />
        </label>
        <select aria-label="Unit of notice" value={edit @form.notice_unit}>
          <option value="days">"days"</option>
          <option value="months">"months"</option>
        </select>
      </div>
      <Message field={:notice} problem={problem}/>
    </div>
    <label>
      "How to cancel" <input placeholder="A number or a web page" value={edit @form.how_to_cancel}/>
    </label>
    <div>
      <label>
        "Exit fee"
        <input id="field-fee" inputmode="decimal" placeholder="None" value={edit @form.fee}/>
      </label>
      <Message field={:fee} problem={problem}/>
    </div>
    <div>
      <label>
        "Free to leave from" <input id="field-term_ends" type="date" value={edit @form.term_ends}/>
      </label>
      <Message field={:term_ends} problem={problem}/>
    </div>
    if @form.fee is not none {
      <label class="whole">
        <input type="checkbox" checked={edit @form.is_fee_per_renewal}/>
        "The fee is for each renewal left before that day"
      </label>
    }
  </div>
}

pub view DiscountFields(edit form: Form, problem: Problem?, others: [Id]) {
  for i, discount in @form.discounts {
    <div class="joined discount">
      <label>
        "Off each charge" <input inputmode="decimal" value={edit @form.discounts[i].amount}/>
      </label>
      <label>
        "While you have"
        <select value={edit @form.discounts[i].needs}>
          <option value="">"Choose one"</option>
          for id in others { <option value="{id}">{state.name_of(id)}</option> }
        </select>
      </label>
      <label>"Ends on, if ever" <input type="date" value={edit @form.discounts[i].ends}/></label>
      <button
        type="button"
        class="ghost icon"
        aria-label="Remove discount {i + 1}"
        on.click={@form.discounts.retain(it => it.row != discount.row)}
      >
        <Icon name={icons.x}/>
      </button>
    </div>
  }
  <Message field={:discounts} problem={problem}/>
  if others.is_empty() {
    <small class="muted">"Once you have a second subscription, you can link them here."</small>
  } else {
    <div>
      <button id="field-discounts" type="button" class="small" on.click={@form.add_discount()}>
        <Icon name={icons.plus}/>"Add a discount"
      </button>
    </div>
  }
}

pub view CheaperFields(edit form: Form, problem: Problem?) {
  <div class="fields">
    <div>
      <label>
        "Cheaper plan's price"
        <input id="field-cheaper" inputmode="decimal" value={edit @form.cheaper_price}/>
      </label>
      <Message field={:cheaper} problem={problem}/>
    </div>
    <label class="beside">
      <input type="checkbox" checked={edit @form.keeps_bundles}/>"It still counts in bundles"
    </label>
  </div>
}
