// The controls that apply to the whole page.
import icons { Icon }
import widgets/toasts
import ../dashboard
import ../rules/baseline { Comparison }
import ./explainer { Explainer }

pub view Settings() {
  var is_explaining = false

  fn invent_again() {
    dashboard.next_batch()
    toasts.show(
      "These are new receipts from the same shoppers. Real companions should still be here."
    )
  }

  <div class="settings">
    <label>
      "Lift against"
      <select value={dashboard.comparison} on.change={dashboard.compare_with(value)}>
        for choice in Comparison.all { <option value={choice.name}>{choice.label}</option> }
      </select>
    </label>
    <button class="ghost" on.click={invent_again()}>
      <Icon name={icons.dices}/>"New receipts"
    </button>
    <button class="ghost" on.click={@is_explaining = true}>
      <Icon name={icons.info}/>"How it works"
    </button>
  </div>
  if @is_explaining { <Explainer on.close={@is_explaining = false}/> }
}
