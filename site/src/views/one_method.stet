// The one piece of advice that a teller can give a customer.
import ../dashboard
import ../rules/advice { advise }
import ../rules/audit { Receipt }
import ../words { transfers, usd }
import ./parts { MethodName }

pub view OneMethod(receipts: List<Receipt>) {
  live advice = advise(receipts, dashboard.books.prices)

  <section id="one-method">
    <h3>"If they had stuck to one method"</h3>
    <dl>
      for figure in @advice.figures key figure.method {
        <div class="by-{figure.method.name}">
          <dt><MethodName method={figure.method}/></dt>
          <dd>{usd(figure.cost)}</dd>
        </div>
      }
      for it in @advice.ruled_out key it.method {
        <div class="ruled-out by-{it.method.name}">
          <dt><MethodName method={it.method}/></dt>
          <dd>"Not offered for {it.missed} of {transfers(receipts.size)}"</dd>
        </div>
      }
    </dl>
    <p>
      if @advice.saving is some(saving) {
        "Sticking to {saving.method.noun} would have saved {usd(saving.sum)}."
      } else {
        "No single method would have cost less."
      }
    </p>
  </section>
}
