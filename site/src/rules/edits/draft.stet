// What's in the editor, from when it's opened until it's saved.
import time { Date }
import ../subscription { Id, Subscription }
import ./form { Form }
import ./merging { check_merge, merged }

pub type Purpose = add | change | downgrade

// `unedited` is what the form would hold if nothing had been typed in it.
pub data Draft { purpose: Purpose, opened_on: Date, unedited: Form, form: Form }

pub fn Draft.adding(today: Date) -> Draft {
  Draft { purpose: :add, opened_on: today, unedited: Form {}, form: Form {} }
}

pub fn Draft.of(terms: Subscription, purpose: Purpose, today: Date) -> Draft {
  form = Form.of(terms, today)
  Draft { purpose, opened_on: today, unedited: form, form }
}

pub fn Draft.is_edited(self) -> Bool { @form != @unedited }

// Another tab may have changed the terms since the editor was opened. If the two edits can't be
// combined, this fails with both in the form, which can be saved once the person has looked at it.
pub fn Draft.catch_up(edit self, saved: Subscription) {
  // Going by the day it was opened stops midnight from unticking a trial's box.
  (own, start, latest) = (copy @form, copy @unedited, Form.of(saved, @opened_on))
  @form = merged(own, start, latest)
  @unedited = latest
  check_merge(own, start, latest)
}

// Once a trial has ended, its box opens unticked. Whatever else is typed, there's then a trial just
// if the box is ticked again, or if the date is still the old trial's end.
pub proof fn ended_trial_stays_ended(terms: Subscription, today: Date, form: Form, others: [Id]) {
  require terms.has_trial and terms.schedule.first <= today
  claim if Form.of(terms, today) returns opened { not opened.has_trial }
  claim if Form.of(terms, today) returns opened
      and merged(form, opened, opened).subscription(others) returns saved {
    saved.has_trial == (form.has_trial or saved.schedule.first == terms.schedule.first)
  }

  // A trial that's kept with its box unticked keeps its notice too.
  claim if Form.of(terms, today) returns opened
      and merged(form, opened, opened).subscription(others) returns saved {
    form.has_trial or not saved.has_trial or saved.trial_notice == terms.trial_notice
  }
}
