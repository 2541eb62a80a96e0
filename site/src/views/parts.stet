// Small pieces that several panels use.
import ../rules/cost { Method }
import ../rules/totals { Totals }

// A cost as a share of what was sent, split into fee and markup. `full` percent fills the bar.
pub view CostBar(sum: Totals, full: F64) {
  <span class="bar" aria-hidden="true">
    <i class="fee" style.width="{share(sum.unrounded_percent(sum.cost.fee), full)}%"></i>
    <i class="markup" style.width="{share(sum.unrounded_percent(sum.cost.markup), full)}%"></i>
  </span>
}

// The `full` for bars that share one scale, at which the dearest of them fills its bar.
pub fn longest_bar(sums: [Totals]) -> F64 {
  sums.map(sum => sum.unrounded_cost_percent()).max() else 0.0
}

pub view CostKey() {
  <span class="key fee">"Fee"</span>
  <span class="key markup">"Markup"</span>
}

pub view MethodName(method: Method) {
  <span class="key by-{method.name}">{method.label}</span>
}

// A percentage, for the size of a bar.
pub fn share(part: F64, whole: F64) -> F64 {
  if whole <= 0.0 { 0.0 } else { (100.0 * part / whole).round_to(1) }
}

pub view MethodKey() {
  <p class="keys">
    for method in Method.all { <MethodName method={method}/> }
  </p>
}

pub view Panel(title: Str, hint: Str, children: view(), ...section) {
  <section class="panel" ...>
    <div class="heading">
      <h2>{title}</h2>
      <p class="hint">{hint}</p>
    </div>
    children()
  </section>
}
