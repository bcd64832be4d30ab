// The products and categories to click, each with the number of matching baskets that hold it.
import ../dashboard
import ../rules/basket { count_holding }
import ../rules/catalog { Category, Product, Topic }
import ../rules/tally { Tally }
import ./wording { baskets_text }

pub view Shelves() {
  live counts = Tally.of(dashboard.matching)

  <aside class="panel shelves scrolls" aria-label="Shelves">
    <header>
      <h2>"The shelves"</h2>
      <p class="note">"Click to require, again to exclude, again to let go."</p>
    </header>
    <div class="aisles">
      for category in Category.all {
        <div class="shelf aisle-{category.name}">
          <Sign category={category}/>
          for product in category.products() {
            <Tile product={product} count={@counts.holding(product)}/>
          }
        </div>
      }
    </div>
  </aside>
}

view Sign(category: Category) {
  live count = count_holding(dashboard.matching, :category(category))
  live stance = stance_on(:category(category))

  <button
    class="plain sign {@stance.name}"
    id="shelf-{category.name}"
    aria-label="{category.label}{@stance.suffix}"
    aria-description={baskets_text(@count)}
    on.click={dashboard.cycle(:category(category))}
  >
    <span class="name">{category.label}</span>
    <span class="count">{baskets_text(@count)}</span>
  </button>
}

view Tile(product: Product, count: Int) {
  live stance = stance_on(:product(product))

  <button
    class="plain tile {@stance.name}"
    class.absent={count == 0}
    class.recommended={dashboard.is_recommended(product)}
    id="shelf-{product.name}"
    aria-label="{product.label}{@stance.suffix}"
    aria-description={baskets_text(count)}
    on.click={dashboard.cycle(:product(product))}
  >
    <span class="emoji">{product.emoji}</span>
    <span class="name">{product.label}</span>
    <span class="count">{count.with_commas()}</span>
  </button>
}

table Stance | suffix: Str {
  free       | ""
  required   | ", required"
  excluded   | ", excluded"
}

fn stance_on(topic: Topic) -> Stance {
  pick = dashboard.picked.find(topic) else return :free
  if pick.is_required { :required } else { :excluded }
}
