// The one piece of advice that a teller can give a customer.
import ../dashboard
import ../rules/advice { Saving, advise }
import ../rules/audit { Receipt }
import ../words { transfers, usd }
import ./parts { MethodName }

fn sentence(best: Saving?, count: Int) -> Text {
  saving = best else return "No single method would have cost less."
  choice = if saving.missed == 0 {
    "Sticking to {saving.method.noun}"
  } else {
    offered = "{count - saving.missed} of {transfers(count)}"
    "Using {saving.method.noun} whenever it was offered ({offered})"
  }

  "{choice} would have saved {usd(saving.sum)}."
}

pub view OneMethod(receipts: List<Receipt>) {
  live advice = advise(receipts, dashboard.books.prices)

  <section id="one-method">
    <h3>"If they had stuck to one method"</h3>
    <dl>
      for figure in @advice.figures key figure.method {
        <div class="by-{figure.method.name}">
          <dt><MethodName method={figure.method}/></dt>
          <dd>{usd(figure.cost)}</dd>
        </div>
      }
      for it in @advice.not_offered key it.method {
        <div class="not-offered by-{it.method.name}">
          <dt><MethodName method={it.method}/></dt>
          <dd>"Not offered for {it.missed} of {transfers(receipts.size)}"</dd>
        </div>
      }
    </dl>
    <p>{sentence(@advice.saving, receipts.size)}</p>
  </section>
}
