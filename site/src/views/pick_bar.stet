// The question that's being asked, as a sentence that can be edited, and how many baskets match.
import icons { Icon }
import ../dashboard
import ../rules/picks { Pick, Picks }
import ./wording { percent }

pub view PickBar() {
  live count = dashboard.matching.size
  live total = dashboard.receipts.size

  <div class="pick-bar" tabindex="-1">
    <p class="matching" role="status">
      <strong>{@count.with_commas()}</strong>
      " of {@total.with_commas()} baskets ({percent(F64(@count), @total)})"
    </p>
    for pick in dashboard.picked.all key pick.topic.label() { <Chip pick={pick}/> }
    if not dashboard.picked.all.is_empty() {
      <button class="ghost small" on.click={dashboard.show(Picks.of([]))}>"Clear picks"</button>
    }
  </div>
}

view Chip(pick: Pick) {
  live name = pick.topic.label()
  live flip_label = if pick.is_required {
    "Exclude {@name} instead"
  } else {
    "Require {@name} instead"
  }

  <span class="pick" class.excluded={not pick.is_required}>
    <button
      class="plain flip"
      aria-label={@flip_label}
      data-tip={@flip_label}
      on.click={dashboard.set(Pick { ..pick, is_required: not pick.is_required })}
    >
      if pick.is_required { "with " } else { "without " }
      <b>{@name}</b>
    </button>
    <button
      class="plain remove"
      aria-label="Remove {@name}"
      on.click={dashboard.remove(pick.topic)}
    >
      <Icon name={icons.x}/>
    </button>
  </span>
}
