// Says what the address holds that isn't being used. As a toast it's in view wherever the page is
// scrolled to, and moves no control when it goes.
import widgets/toasts
import ../dashboard
import ../rules/link { Unused }

pub view LinkWarning() {
  var dismissed = Unused {}

  live is_showing = has_more_to_say(dashboard.unused, @dismissed)
  live message = describe(dashboard.unused)

  // A toast that has a button goes when its task is stopped, which a plain one wouldn't.
  task warn {
    run while @is_showing
    restart on @message

    _ = await toasts.show_with_button(@message, "OK", kind: :warning, duration: 0s)
    @dismissed = dashboard.unused
  }

  // A screen reader may not announce a toast that's there from the start.
  if @is_showing { <p class="sr-only" role="alert">{@message}</p> }
}

// A message that's dismissed stays away, unless a later address loses more than it told of.
fn has_more_to_say(unused: Unused, dismissed: Unused) -> Bool {
  unused.promotions > dismissed.promotions
    or unused.picks > dismissed.picks
    or (unused.has_unread_batch and not dismissed.has_unread_batch)
    or (unused.has_unread_comparison and not dismissed.has_unread_comparison)
}

fn describe(unused: Unused) -> Text {
  var counts = List<Text>()
  if unused.promotions > 0 {
    counts.push(unused.promotions.with_noun("promotion", "promotions"))
  }

  if unused.picks > 0 { counts.push(unused.picks.with_noun("pick", "picks")) }
  verb = if unused.promotions + unused.picks == 1 { "wasn't" } else { "weren't" }

  var settings = List<Text>()
  if unused.has_unread_batch { settings.push("the receipts") }
  if unused.has_unread_comparison { settings.push("“Lift against”") }

  var clauses = List<Text>()
  if not counts.is_empty() { clauses.push("{counts.join(" and ")} {verb} used") }
  if not settings.is_empty() { clauses.push("{settings.join(" and ")} couldn't be read") }
  "In this link, {clauses.join(", and ")}."
}

expect describe(Unused {
  promotions: 2,
  picks: 1,
  has_unread_batch: true,
  has_unread_comparison: true,
})
  == "In this link, 2 promotions and 1 pick weren't used, and the receipts and “Lift against” couldn't be read."
