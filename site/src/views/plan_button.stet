// Adds a pair to the plan, or says that it's there.
import icons { Icon }
import ../dashboard
import ../rules/catalog { Product }
import ./wording { pair_name }

pub view PlanButton(first: Product, second: Product) {
  live is_planned = dashboard.planned.has(first, second)
  live name = pair_name(first, second)

  // A button that was really disabled would lose the focus as it's pressed.
  <button
    class="small add-to-plan"
    aria-label={if @is_planned { "In plan: {@name}" } else { "Add to plan: {@name}" }}
    aria-disabled={@is_planned}
    on.click={dashboard.add_promotion(first, second)}
  >
    if @is_planned { <Icon name={icons.check}/>"In plan" } else { "Add to plan" }
  </button>
}

// A companion only makes a pair if it's recommended for one required product.
pub view CompanionPlanButton(companion: Product) {
  if dashboard.picked.only_product() is some(picked) and dashboard.is_recommended(companion) {
    <PlanButton first={picked} second={companion}/>
  }
}
