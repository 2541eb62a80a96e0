import markup
import ../rules/audit { Receipt }
import ../rules/cost { Method }
import ./plot { Plot }
import ./scales { Linear, Tick }

// The number of transfers by each method, in the order of Method's cases.
pub data Column { key label: Text, counts: List<Int> }

pub fn count_by_method(
  receipts: [Receipt],
  labels: [Text],
  position: fn(Receipt) -> Int,
) -> List<Column> {
  var found = labels.map(label => Column { label, counts: List.filled(Method.all.size, 0) })
  for receipt in receipts {
    found[position(receipt)].counts[Int(receipt.transfer.method)] += 1
  }

  found
}

fn Column.describe(self) -> Text {
  parts = Method.all.map(method => "{@counts[Int(method)]} by {method.noun}")
  "{@label}: {parts.join(", ")}"
}

// Stacked columns of equal width. The children are drawn over them.
pub view Columns(stacks: [Column], across: [Tick], children: view(), ...Plot) {
  live scale = Linear.up_to(F64(stacks.map(column => column.counts.sum()).max() else 0))

  <Plot across={across} up={@scale.ticks()} ...>
    <div class="stacks">
      for column in stacks {
        <div data-tip={markup.attribute_text(column.describe())}>
          for method in Method.all {
            <i
              class="by-{method.name}"
              style.height="{@scale.at(F64(column.counts[Int(method)]))}%"
            ></i>
          }
        </div>
      }
    </div>
    children()
  </Plot>
}
