import markup
import ../rules/audit { Receipt }
import ../rules/cost { Method }
import ../words
import ./plot { Plot }
import ./scales { Linear, Tick }

pub type Measure = transfers | dollars

// There is a size for each method, in the order of Method's cases.
pub data Column { key label: Text, sizes: List<Int> }

pub fn stack_by_method(
  receipts: [Receipt],
  measure: Measure,
  labels: [Text],
  position: fn(Receipt) -> Int,
) -> List<Column> {
  var found = labels.map(label => Column { label, sizes: List.filled(Method.all.size, 0) })
  for receipt in receipts {
    size = if measure == :dollars { receipt.transfer.amount } else { 1 }
    found[position(receipt)].sizes[Int(receipt.transfer.method)] += size
  }

  found
}

fn Measure.write(self, size: Int) -> Text {
  if self == :dollars { words.dollars(size) } else { "{size}" }
}

fn Column.describe(self, measure: Measure) -> Text {
  parts = Method.all.map(method => "{measure.write(@sizes[Int(method)])} by {method.noun}")
  "{@label}: {parts.join(", ")}"
}

// Stacked columns of equal width. The children are drawn over them.
pub view Columns(stacks: [Column], measure: Measure, across: [Tick], children: view(), ...Plot) {
  live scale = Linear.up_to(F64(stacks.map(column => column.sizes.sum()).max() else 0))

  <Plot across={across} up={@scale.ticks(prefix: if measure == :dollars { "$" } else { "" })} ...>
    <div class="stacks">
      for column in stacks {
        <div data-tip={markup.attribute_text(column.describe(measure))}>
          for method in Method.all {
            <i
              class="by-{method.name}"
              style.height="{@scale.at(F64(column.sizes[Int(method)]))}%"
            ></i>
          }
        </div>
      }
    </div>
    children()
  </Plot>
}
