// Says where the numbers come from.
import widgets/dialog
import ../dashboard { receipt_count }
import ../rules/companions { min_deviations, min_lift, min_sightings }
import ./wording { times }

pub view Explainer(on.close) {
  <dialog.Dialog aria-label="How it works" on.close={on.close()}>
    <div class="stack">
      <h2 tabindex="-1" autofocus>"How it works"</h2>
      <p>
        <b>"The receipts are invented. "</b>
        "There are {receipt_count.with_commas()}, from shoppers on errands such as a taco night or "
        "a head cold. A basket counts once for a category, however much of it is there."
      </p>
      <p>
        <b>"Lift compares like with like. "</b>
        "If garlic is in 40% of your baskets and 10% of comparable ones, its lift is 4×. A full "
        "cart holds more of everything, so each basket is compared with all those that have as "
        "many products apart from your picks. “Lift against” can make that stricter, or drop it."
      </p>
      <p>
        <b>"A recommendation needs evidence. "</b>
        "A companion has to be in at least {min_sightings} of your baskets, have a lift of at "
        "least {times(min_lift)}, and be {min_deviations} standard deviations above what chance "
        "would give. A fluke can still slip through, but will seldom survive “New receipts”."
      </p>
      <p>
        <b>"The address keeps your place. "</b>
        "Back undoes a click, and a copied link shows the same receipts and picks."
      </p>
      <button class="primary" on.click={on.close()}>"Got it"</button>
    </div>
  </dialog.Dialog>
}
