// The page's tooltips. Stet's own open for a pointer or the keyboard, on anything with a data-tip.
// They don't open for a finger, so a Tappable gets a second kind, which is drawn here.
import router
import widgets/floating { Placement }
import widgets/tooltips
import ../dashboard

// The tips of the Tappable that a finger is on, and of the one that it tapped. A Tappable is known
// by its tip, since that's all that the tooltip needs, and no two on the page have the same words.
var pressed: Text? = none
var tapped: Text? = none

// Both kinds keep the words that they opened with, so each is closed when those may be out of date.
// Stet's can hold any figure, so they close with any change of address. A tapped one holds only a
// chart's figures, and has to stay open for as long as the charts have the same baskets.
pub view Tips() {
  <tooltips.Tooltips key={router.url}/>
  <TappedTip/>
}

view TappedTip() {
  // A swipe is canceled, and has no pointerup, so it changes nothing here.
  task follow_taps {
    restart on dashboard.matching

    (@pressed, @tapped) = (none, none)
    loop {
      await Window.wait_for(["pointerup", "keydown"])
      @tapped = @pressed.take()
    }
  }

  if @tapped is some(tip) {
    <floating.Panel
      key={tip}
      id="tapped-tip"
      anchor={:element(".tapped")}
      placement={Placement { align: :center }}
    >
      <div role="tooltip">{tip}</div>
    </floating.Panel>
  }
}

// Shows its tip to a pointer, the keyboard or a finger. A mouse that comes to it opens Stet's
// tooltip, in place of a tapped one.
pub view Tappable(tip: Str, children: view(), ...div) {
  <div
    ...
    class.tapped={@tapped == tip}
    tabindex="0"
    data-tip={tip}
    on.pointerdown={if event.touch or event.pen { @pressed = tip }}
    on.pointercancel={@pressed = none}
    on.pointerenter={if not event.touch { @tapped = none }}
  >
    children()
  </div>
}
