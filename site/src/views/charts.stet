// The charts of basket size, hour and store. Each has the matching baskets in front of them all.
import ../dashboard
import ../rules/basket { first_hour }
import ../rules/catalog { Store }
import ../rules/profile { Profile, largest_size }
import ./tips { Tappable }
import ./wording { baskets_text, hour_text, percent }

// `length` and `usual_length` are percentages of the chart, which the longest bar fills.
data Bar { key name: Text, tick: Text, share: Text, tip: Text, length: F64, usual_length: F64 }

// What a bar is called in full, and under the chart.
data Label { name: Text, tick: Text }

pub view Charts() {
  live these = Profile.of(dashboard.matching)
  live all = Profile.of(dashboard.receipts)

  if @these.baskets == 0 { return }
  <section class="panel charts">
    <figure id="sizes">
      <figcaption>
        <h2>"Basket size"</h2>
        <p class="note">
          "{@these.average_size().to_fixed(1)} products and ${@these.average_spend()} on average"
        </p>
      </figcaption>
      // No receipt is empty, so size 0 gets no bar.
      <Columns bars={bars_of(@these.by_size[1..], @all.by_size[1..], at => size_label(at + 1))}/>
    </figure>
    <figure id="hours">
      <figcaption>
        <h2>"Hour"</h2><p class="note">{busiest_hour(@these)}</p>
      </figcaption>
      <Columns bars={bars_of(@these.by_hour, @all.by_hour, at => hour_label(first_hour + at))}/>
    </figure>
    <figure id="stores">
      <figcaption><h2>"Store"</h2></figcaption>
      <Rows bars={bars_of(@these.by_store, @all.by_store, at => store_label(Store.all[at]))}/>
    </figure>
    <p class="note legend">
      <span class="key fill"></span>"Share of these baskets"
      <span class="key usual"></span>"Share of all baskets"
    </p>
  </section>
}

view Columns(bars: [Bar]) {
  live tallest = bars.find_max_by(bar => bar.length)

  <div class="upright">
    for at, bar in bars {
      <BarWithTip tip={bar.tip}>
        <div class="track">
          <div class="usual" style.height="{bar.usual_length.round_to(1)}%"></div>
          <div class="fill" style.height="{bar.length.round_to(1)}%">
            if @tallest == at { <span class="peak">{bar.share}</span> }
          </div>
        </div>
        <span class="tick">{bar.tick}</span>
      </BarWithTip>
    }
  </div>
}

view Rows(bars: [Bar]) {
  <div class="sideways">
    for bar in bars {
      <BarWithTip tip={bar.tip}>
        <span>{bar.tick}</span>
        <div class="track">
          <div class="usual" style.width="{bar.usual_length.round_to(1)}%"></div>
          <div class="fill" style.width="{bar.length.round_to(1)}%"></div>
        </div>
        <span class="share">{bar.share}</span>
      </BarWithTip>
    }
  </div>
}

// A tip begins with its bar's name, so no two are alike, as Tappable needs.
view BarWithTip(tip: Str, children: view()) {
  <Tappable class="bar" role="img" aria-label={tip} tip={tip}>children()</Tappable>
}

fn bars_of(counts: [Int], usual: [Int], label_at: fn(Int) -> Label) -> List<Bar> {
  (shares, usual_shares) = (shares_of(counts), shares_of(usual))
  longest = (shares + usual_shares).max() else return []
  List.filled_by(counts.size, at => {
    label = label_at(at)
    share = percent(F64(counts[at]), counts.sum())
    usual_share = percent(F64(usual[at]), usual.sum())
    Bar {
      name: label.name,
      tick: label.tick,
      share,
      tip: "{label.name}: {baskets_text(counts[at])}, {share} of these and {usual_share} overall",
      length: 100.0 * shares[at] / longest,
      usual_length: 100.0 * usual_shares[at] / longest,
    }
  })
}

fn shares_of(counts: [Int]) -> List<F64> { counts.map(count => F64(count) / F64(counts.sum())) }

fn size_label(size: Int) -> Label {
  if size == largest_size {
    return Label { name: "{size} or more products", tick: "{size}+" }
  }

  Label { name: size.with_noun("product", "products"), tick: "{size}" }
}

fn hour_label(hour: Int) -> Label {
  Label {
    name: "{hour_text(hour)} to {hour_text(hour + 1)}",
    tick: if hour % 3 == 0 { hour_text(hour) } else { "" },
  }
}

fn store_label(store: Store) -> Label { Label { name: store.label, tick: store.label } }

fn busiest_hour(profile: Profile) -> Text {
  at = profile.by_hour.find_max_by(count => count) else panic("the stores do open")
  tied = profile.by_hour.count(count => count == profile.by_hour[at])
  if tied > 1 { return "{tied} hours tie for busiest" }
  "Busiest from {hour_label(first_hour + at).name}"
}
