// What a household sees before it has entered anything.
import ../place
import ../state

fn try_example() {
  state.load_example()
  place.go_to_start()
}

pub view Welcome() {
  <section class="welcome">
    <div class="pitch">
      <h2>"Know the last day to cancel, and what you'd really save."</h2>
      <p>
        "Go through your subscriptions in the order their deadlines fall. Keep, pause, downgrade or "
        "cancel each one, and leave with a dated list of who to tell."
      </p>
      <div class="row">
        <button class="primary" on.click={place.start_adding()}>"Add a subscription"</button>
        <button on.click={try_example()}>"Try an example household"</button>
      </div>
      <small class="muted">"What you enter stays in this browser."</small>
    </div>
    <figure class="panel">
      <figcaption class="eyebrow">"Canceling a $45-a-month phone plan"</figcaption>
      <dl class="receipt">
        <div><dt>"Looks like a year's saving of"</dt><dd>"$540.00"</dd></div>
        <div><dt>"A charge it's too late to stop"</dt><dd>"-$45.00"</dd></div>
        <div><dt>"Exit fee"</dt><dd>"-$70.00"</dd></div>
        <div><dt>"Discount lost on your TV"</dt><dd>"-$80.00"</dd></div>
        <div class="total"><dt>"True saving"</dt><dd>"$345.00"</dd></div>
      </dl>
    </figure>
  </section>
}
