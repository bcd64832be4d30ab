// Says where the numbers come from.
import widgets/dialog
import ../dashboard { receipt_count }
import ../rules/companions { min_deviations, min_lift, min_sightings }
import ../rules/plan { max_promotions }
import ./wording { times }

pub view Explainer(on.close) {
  <dialog.Dialog aria-label="How it works" on.close={on.close()}>
    <div class="stack">
      <h2 tabindex="-1" autofocus>"How it works"</h2>
      <p>
        <b>"The receipts are invented. "</b>
        "There are {receipt_count.with_commas()}, from shoppers on errands such as a taco night or "
        "a head cold. A basket counts once for a category, however much of it is there."
      </p>
      <p>
        <b>"Lift compares like with like. "</b>
        "If garlic is in 40% of your baskets and 10% of comparable ones, its lift is 4×. A full "
        "cart holds more of everything, so each basket is compared with all those that have as "
        "many products apart from your picks. “Lift against” can make that stricter, or drop it."
      </p>
      <p>
        <b>"A recommendation needs evidence. "</b>
        "A companion has to be in at least {min_sightings} of your baskets, have a lift of at "
        "least {times(min_lift)}, and be {min_deviations} standard deviations above what chance "
        "would give. A fluke can still slip through, but will seldom survive “New receipts”."
      </p>
      <p>
        <b>"A pair is worth its extra sales. "</b>
        "Its extra baskets are those that hold both products, less those expected by chance. Its "
        "extra sales are that many times the sum of both prices."
      </p>
      <p>
        <b>"A plan has up to {max_promotions} promotions. "</b>
        "Add a pair from the table of every pair, or from one required product's recommended "
        "companions. Then choose its discount, stores and time. The day is divided at noon and 5 pm."
      </p>
      <p>
        <b>"A promotion needs evidence too. "</b>
        "It's judged on just the baskets from its stores and time, whatever is picked. If neither "
        "product recommends the other there, it's on hold, and discounts nothing until one does. "
        "Turn on “Run anyway” to overrule a hold and count its cost, so long as at least "
        "{min_sightings} of those baskets hold both products."
      </p>
      <p>
        <b>"Nothing is discounted twice. "</b>
        "A promotion takes its discount off both prices, to the nearest cent, in each of its baskets "
        "that holds both. Where several apply to one product, the highest percentage is given and "
        "bears the cost, or the earlier one in a tie. The reach counts each discounted basket once."
      </p>
      <p>
        <b>"The address keeps your place. "</b>
        "Back undoes a click, and a copied link shows the same receipts, picks and plan. "
        "“Download plan” saves the plan for a spreadsheet."
      </p>
      <button class="primary" on.click={on.close()}>"Got it"</button>
    </div>
  </dialog.Dialog>
}
