// The controls that apply to the whole page.
import ../dashboard
import ../rules/baseline { Comparison }

pub view Settings() {
  <div class="settings">
    <label>
      "Lift against"
      <select value={dashboard.comparison} on.change={dashboard.compare_with(value)}>
        for choice in Comparison.all { <option value={choice.name}>{choice.label}</option> }
      </select>
    </label>
  </div>
}
