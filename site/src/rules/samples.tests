// Small baskets for the tests of the rules.
import ./basket { Basket, Hour }
import ./catalog { Product, Store, Topic }
import ./picks { Pick }

pub fn basket_of(products: [Product], store: Store = :campus, hour: Hour = 12) -> Basket {
  var made = Basket(store, hour, 0)
  for product in products { made.add(product) }
  made
}

pub fn copies(
  count: Size,
  products: [Product],
  store: Store = :campus,
  hour: Hour = 12,
) -> List<Basket> {
  List.filled(count, basket_of(products, store, hour))
}

pub fn required(topic: Topic) -> Pick { Pick { topic } }
pub fn excluded(topic: Topic) -> Pick { Pick { topic, is_required: false } }
