// Gives each decision an id of its own, so that it isn't taken for a retry of an earlier one.
// src/decisions.stet says which calls need one.
import notices
import page
import ../../src/decisions { DecisionId }

// Each press of a button is a decision.
pub fn fresh() -> DecisionId { page.uuid() }

// Each opening of a question is one too, so confirming it again while it's open is a retry. `name`
// has to be the same each time that the same thing is asked.
pub helper question(name: HtmlName) {
  pub var id = fresh()
  pub live form_id = name

  // A warning that the last one "may or may not have been saved" would be read as about this one.
  task dismiss_earlier_warning {
    for notice in notices.all.filter(it => it.kind is :uncertain and it.form == "{name}") {
      notice.choose(:dismiss)
    }
  }
}
