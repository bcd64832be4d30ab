// Every product that isn't picked, with the figures behind its lift.
import fields
import icons { Icon }
import extra/data_table
import ../dashboard
import ../rules/catalog { Product }
import ../rules/companions { Companion, Verdict }
import ../rules/picks { Pick }
import ./plan_button { CompanionPlanButton }
import ./table_panel { TablePanel }
import ./wording { estimate, percent, times }

// The table sorts by a row's fields, so the product's name has to be one.
data Row { name: Text, product: Product, lift: F64, seen: Int, expected: F64, verdict: Verdict }
Row is fields.Fields

pub view Ranking() {
  live columns = [
    data_table.column("name", "Product"),
    data_table.column("lift", "Lift", cell_class: "card-top"),
    data_table.column("seen", "In these baskets"),
    data_table.column("expected", "Expected by chance"),
    data_table.column("verdict", "Verdict"),
    data_table.actions_column("Pick", width: 96),
  ]
  live rows = dashboard.ranked.map(row_of)

  <TablePanel
    id="ranking"
    heading="Every product, by lift"
    note="Lift is the number of these baskets that hold a product, over the number that comparable baskets lead you to expect."
    label="Products by lift"
    rows={@rows}
    id_of={row => row.name}
    columns={@columns}
    default_sort="-lift"
  >
    view cell(row, field) { <Cell row={row} field={field}/> }
  </TablePanel>
}

view Cell(row: Row, field: Str) {
  match field {
    "name" => <span class="product">"{row.product.emoji} {row.name}"</span>
    "lift" => <b class="lift">
      if row.expected > 0.0 { {times(row.lift)} } else { "–" }
    </b>
    "seen" => <span class="seen">"{row.seen.with_commas()} "<Share count={F64(row.seen)}/></span>
    "expected" => <span class="expected">
      "{estimate(row.expected)} "<Share count={row.expected}/>
    </span>
    "verdict" => <span class="outcome">
      <span class="verdict {row.verdict.name}">{row.verdict.label}</span>
      <CompanionPlanButton companion={row.product}/>
    </span>
    else => <span class="pick-buttons"><PickButtons product={row.product}/></span>
  }
}

view Share(count: F64) { <small>"({percent(count, dashboard.matching.size)})"</small> }

view PickButtons(product: Product) {
  <button
    class="ghost icon small"
    aria-label="Require {product.label}"
    data-tip="Require"
    on.click={dashboard.set(Pick { topic: :product(product) })}
  >
    <Icon name={icons.plus}/>
  </button>
  <button
    class="ghost icon small"
    aria-label="Exclude {product.label}"
    data-tip="Exclude"
    on.click={dashboard.set(Pick { topic: :product(product), is_required: false })}
  >
    <Icon name={icons.ban}/>
  </button>
}

fn row_of(companion: Companion) -> Row {
  Companion { product, seen, expected, lift, verdict } = companion
  Row { name: product.label, product, lift, seen, expected, verdict }
}
