// The fields of "Try a fairer price".
import ../dashboard
import ../rules/cost { Method }
import ../rules/trial { Field, Trial, fee_field, markup_field }
import ./parts { MethodName }

// The address has each entry's value. This has its spelling, so that "2." doesn't become "2.00"
// under the cursor, and a bad entry stays to be mended.
var typed = Map<Field, Text>()

// Back can bring another trial.
task forget_outdated_spellings {
  restart on dashboard.trial

  @typed.retain((field, text) => field.read(text) == dashboard.trial.get(field))
}

fn text_in(field: Field) -> Text { @typed.get(field) else dashboard.trial.written(field) }

fn enter(field: Field, text: Str) {
  @typed[field] = text
  var next = copy dashboard.trial
  next.enter(field, text)
  dashboard.choose_trial(next)
}

fn clear() {
  @typed.clear()
  dashboard.choose_trial(Trial())
}

fn allowed_in(field: Field) -> Text {
  range = if field.is_dollars { "$0 to ${field.most}" } else { "0% to {field.most}%" }
  "Enter {range}, with up to two decimals."
}

pub view TrialFields() {
  <p class="hint">
    "A blank field changes nothing. The cap limits each transfer’s cost to a share of its amount, "
    "by cutting the fee first and then the markup. El Salvador is paid in dollars, so it never has "
    "a markup."
  </p>
  <div class="fields">
    for method in Method.all {
      <fieldset>
        <legend><MethodName method={method}/></legend>
        <Input field={fee_field(method)} label="Fee"/>
        <Input field={markup_field(method)} label="Markup"/>
      </fieldset>
    }
    <fieldset>
      <legend>"Every method"</legend>
      <Input field={:cap} label="Cap"/>
      <button disabled={Field.all.all(field => text_in(field).is_empty())} on.click={clear()}>
        "Clear trial"
      </button>
    </fieldset>
  </div>
}

view Input(field: Field, label: Str) {
  live text = text_in(field)
  live is_bad = not @text.is_blank() and field.read(@text) is none

  <label>
    <small>{label}</small>
    <span class="input">
      if field.is_dollars { <span>"$"</span> }
      <input
        inputmode="decimal"
        autocomplete="off"
        aria-label={field.label}
        aria-invalid={@is_bad}
        aria-describedby={if @is_bad { "allowed-{field.name}" }}
        value={@text}
        on.input={enter(field, value)}
      />
      if not field.is_dollars { <span>"%"</span> }
    </span>
  </label>
  if @is_bad {
    <small id="allowed-{field.name}" class="danger" role="alert">{allowed_in(field)}</small>
  }
}
