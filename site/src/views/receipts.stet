// The matching baskets themselves, one paper receipt at a time.
import icons { Icon }
import ../dashboard
import ../rules/basket { Basket }
import ../rules/catalog { Product }

pub view Receipts() {
  var at = 0

  live count = dashboard.matching.size

  task start_from_the_top {
    restart on dashboard.matching

    @at = 0
  }

  <section class="panel" id="receipts">
    <header>
      <div>
        <h2>"The receipts"</h2>
        <p class="note">"{(@at + 1).with_commas()} of {@count.with_commas()}"</p>
      </div>
      <button
        class="icon"
        aria-label="Previous receipt"
        disabled={@count < 2}
        on.click={@at = (@at - 1).floor_mod(@count)}
      >
        <Icon name={icons.chevron_left}/>
      </button>
      <button
        class="icon"
        aria-label="Next receipt"
        disabled={@count < 2}
        on.click={@at = (@at + 1) % @count}
      >
        <Icon name={icons.chevron_right}/>
      </button>
    </header>
    <div class="counter" tabindex="0" role="group" aria-label="Receipt">
      if dashboard.matching.get(@at) is some(basket) { <Receipt basket={basket}/> }
    </div>
    <p class="note">
      <span class="picked">"Your picks"</span>
      " and "
      <span class="companion">"★ recommended companions"</span>
    </p>
  </section>
}

view Receipt(basket: Basket) {
  <article class="receipt">
    <h3>{basket.store.label}</h3>
    <p class="time">"{basket.hour.zero_pad(2)}:{basket.minute.zero_pad(2)}"</p>
    <ul>
      for product in basket.products { <Line product={product}/> }
    </ul>
    <p class="total"><span>"Total"</span><b>"${basket.total()}"</b></p>
  </article>
}

view Line(product: Product) {
  live is_companion = dashboard.is_recommended(product)

  <li class.picked={dashboard.picked.covers(product)} class.companion={@is_companion}>
    <span class="name">
      {product.label} if @is_companion { " ★" }
    </span>
    <span class="price">"{product.price}"</span>
  </li>
}
