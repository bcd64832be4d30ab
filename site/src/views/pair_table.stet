// Every recommended pair, and what it's worth.
import fields
import extra/data_table
import ../dashboard
import ../rules/catalog { Product }
import ../rules/pairs { Pair }
import ./plan_button { PlanButton }
import ./table_panel { TablePanel }
import ./wording { pair_name, times, whole_number }

// The table sorts by a row's fields, so the pair's name and its extras have to be some.
data Row {
  name: Text,
  first: Product,
  second: Product,
  lift: F64,
  seen: Int,
  extra_baskets: F64,
  extra_sales: F64,
}

Row is fields.Fields

pub view PairTable() {
  live columns = [
    data_table.column("name", "Pair"),
    data_table.column("lift", "Lift", cell_class: "card-top"),
    data_table.column("seen", "Baskets together"),
    data_table.column("extra_baskets", "Extra baskets"),
    data_table.column("extra_sales", "Extra sales"),
    data_table.actions_column("Plan", width: 112),
  ]
  live rows = dashboard.best_pairs.map(row_of)

  <TablePanel
    id="pairs"
    heading="Every pair, and what it's worth"
    note="Extra baskets are those beyond what chance would give, and extra sales are both prices in each."
    label="Recommended pairs"
    rows={@rows}
    id_of={row => row.name}
    columns={@columns}
    default_sort="-extra_sales"
  >
    view cell(row, field) { <Cell row={row} field={field}/> }
  </TablePanel>
}

view Cell(row: Row, field: Str) {
  match field {
    "name" => <span class="pair">
      <span aria-hidden="true">"{row.first.emoji}{row.second.emoji} "</span>
      <span class="name">{row.name}</span>
    </span>
    "lift" => <span class="lift">{times(row.lift)}</span>
    "seen" => <span class="seen">{row.seen.with_commas()}</span>
    "extra_baskets" => <span class="extra-baskets">{whole_number(row.extra_baskets)}</span>
    "extra_sales" => <b class="extra-sales">"${whole_number(row.extra_sales)}"</b>
    else => <PlanButton first={row.first} second={row.second}/>
  }
}

fn row_of(pair: Pair) -> Row {
  Row {
    name: pair_name(pair.first, pair.second),
    first: pair.first,
    second: pair.second,
    lift: pair.lift,
    seen: pair.seen,
    extra_baskets: pair.extra_baskets(),
    extra_sales: pair.extra_sales(),
  }
}
