// The page's state. It's all in the address, so Back undoes a click and a link shares a finding.
import router
import widgets/toasts
import ./rules/baseline { Comparison }
import ./rules/catalog { Product, Topic }
import ./rules/companions { Companion, rank_companions }
import ./rules/costs { Costs }
import ./rules/evidence { judge_promotion }
import ./rules/invent { invent_receipts }
import ./rules/link { Link, Parameter, write_picks, write_plan }
import ./rules/pairs { recommended_pairs }
import ./rules/picks { Pick, Picks, max_picks }
import ./rules/plan { Plan, Promotion, max_promotions }

pub const receipt_count = 8000

live current = Link.read(router.url)

// Each part is a value of its own, so that a change to one doesn't redo what follows from another.
live batch = @current.batch
pub live picked = @current.picked
pub live comparison = @current.comparison
pub live planned = @current.planned
pub live unused = @current.unused

pub live receipts = invent_receipts(@batch, receipt_count)
pub live matching = @picked.narrow(@receipts)
pub live ranked = rank_companions(@receipts, @picked, @comparison)
pub live best_pairs = recommended_pairs(@receipts, @comparison)
pub live judged = @planned.all.map(it => judge_promotion(it, @receipts, @comparison))
pub live plan_costs = Costs.of(@judged, @receipts)

// This is none for a product that's picked.
pub fn companion(product: Product) -> Companion? {
  @ranked.first_where(it => it.product == product)
}

pub fn is_recommended(product: Product) -> Bool { companion(product)?.is_recommended() else false }

// Rewrites just this part of the address, as a step that Back undoes.
fn write(parameter: Parameter, value: Str) {
  router.step(router.with_current_query(parameter.set_to(value)))
}

// A link can name the last batch there is, and the one after that is batch 0.
pub fn next_batch() { write(:batch, "{@batch +% 1}") }

pub fn compare_with(chosen: Comparison) { write(:compare, chosen.name) }

pub fn show(wanted: Picks) {
  if wanted != @picked { write(:picks, write_picks(wanted)) }
}

pub fn choose(wanted: [Pick]) {
  var next = Picks.of([])
  for pick in wanted {
    if not next.set(pick) {
      toasts.show("You can compare {max_picks} picks at once. Remove one to add another.")
      return
    }
  }

  show(next)
}

pub fn set(pick: Pick) { choose(@picked.all + [pick]) }

fn remove(topic: Topic) {
  var next = copy @picked
  next.remove(topic)
  show(next)
}

// A first click requires a topic, a second excludes it, and a third lets it go.
pub fn cycle(topic: Topic) {
  match @picked.find(topic) {
    none => set(Pick { topic })
    some(pick) if pick.is_required => set(Pick { topic, is_required: false })
    some(_) => remove(topic)
  }
}

fn show_plan(wanted: Plan) {
  if wanted != @planned { write(:plan, write_plan(wanted)) }
}

pub fn add_promotion(first: Product, second: Product) {
  var next = copy @planned
  if next.add(Promotion { first, second }) {
    show_plan(next)
  } else if not next.has(first, second) {
    toasts.show("A plan can have {max_promotions} promotions. Remove one to add another.")
  }
}

pub fn change_promotion(promotion: Promotion) {
  var next = copy @planned
  next.change(promotion)
  show_plan(next)
}

pub fn remove_promotion(promotion: Promotion) {
  var next = copy @planned
  next.remove(promotion)
  show_plan(next)
}
