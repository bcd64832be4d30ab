// The question that's being asked, as a sentence that can be edited, and how many baskets match.
import icons { Icon }
import text_search
import widgets/combobox { MultiSelect, Option }
import ../dashboard
import ../rules/catalog { Topic, topics }
import ../rules/picks { Pick, Picks }
import ./wording { percent }

pub view PickBar() {
  live count = dashboard.matching.size
  live total = dashboard.receipts.size

  <div class="pick-bar" tabindex="-1">
    <p class="matching" role="status">
      <strong>{@count.with_commas()}</strong>
      " of {@total.with_commas()} baskets ({percent(F64(@count), @total)})"
    </p>
    <div class="field"><PickField/></div>
    <button
      class="ghost small"
      disabled={dashboard.picked.all.is_empty()}
      on.click={dashboard.show(Picks.of([]))}
    >
      "Clear picks"
    </button>
    <button
      class="small to-plan"
      aria-label="Plan, {dashboard.planned.all.size.with_noun("promotion", "promotions")}"
      on.click={go_to_plan()}
    >
      "Plan"<span class="badge">"{dashboard.planned.all.size}"</span>
    </button>
  </div>
}

fn go_to_plan() {
  Window.focus("plan")
  Window.scroll_to("plan")
}

view PickField() {
  var search = ""

  live found = topics_like(@search.trim())

  // The list leaves out what's picked, so it can be empty even though something was found.
  live why_empty = if @found.first() is some(topic) {
    "You've already picked {topic.label()}."
  } else {
    "That isn't on the shelves."
  }

  <MultiSelect
    aria-label="Find a product or category"
    placeholder="Find a product or category…"
    no_options={@why_empty}
    chosen={dashboard.picked.all.map(pick => option_for(pick.topic))}
    options={@found.map(option_for)}
    on.search={@search = value}
    on.change={dashboard.choose(value.map(option => pick_for(option)))}
  >
    view row(option) { "{pick_for(option).topic.emoji()} {option.label}" }
    view chip(option) { <PickWords pick={pick_for(option)}/> }
    view buttons(option) { <FlipButton pick={pick_for(option)}/> }
  </MultiSelect>
}

view PickWords(pick: Pick) {
  <span class="pick" class.excluded={not pick.is_required}>
    if pick.is_required { "with " } else { "without " }
    <b>{pick.topic.label()}</b>
  </span>
}

view FlipButton(pick: Pick) {
  live verb = if pick.is_required { "Exclude" } else { "Require" }
  live label = "{@verb} {pick.topic.label()} instead"

  <button
    class="plain flip"
    aria-label={@label}
    data-tip={@label}
    on.click={dashboard.set(Pick { ..pick, is_required: not pick.is_required })}
  >
    <Icon name={icons.arrow_left_right}/>
  </button>
}

// Names that begin with the search come first, so that "cola" finds Cola before Chocolate. Once
// Cola is picked it finds nothing else, or Enter would add Chocolate.
fn topics_like(search: Str) -> List<Topic> {
  typed = text_search.fold(search)
  for pick in dashboard.picked.all {
    if text_search.fold(pick.topic.label()) == typed { return [pick.topic] }
  }

  topics
    .filter(topic => text_search.contains(topic.label(), search))
    .sorted_by(topic => not text_search.fold(topic.label()).starts_with(typed))
}

fn option_for(topic: Topic) -> Option { Option { value: topic.word(), label: topic.label() } }

// A topic that isn't picked yet comes in as required.
fn pick_for(option: Option) -> Pick {
  topic = Topic.from_word(option.value) else panic("options are made from topics")
  dashboard.picked.find(topic) else Pick { topic }
}
