// Shows that a promotion's count is a plain count of all the baskets.
part of evidence

proof fn counts_own_baskets(promotion: Promotion, baskets: [Basket]) {
  claim times_together(own_baskets(promotion, baskets), promotion.first, promotion.second)
    == baskets.count(it => {
      is_own_basket(promotion, it)
        and it.products.has(promotion.first)
        and it.products.has(promotion.second)
    })
}
