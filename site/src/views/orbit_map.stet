// The round map. At rest, threads join the strongest pairs. Once something is picked, it goes to
// the middle and pulls its companions in after it.
import ../dashboard
import ../rules/catalog { Category, Product }
import ../rules/companions { Companion, Verdict }
import ../rules/orbit { Point, Spot, home_angle, rim }
import ../rules/pairs { Pair }
import ../rules/picks { Pick }
import ./wording { baskets_text, times }

const max_threads = 70

pub view OrbitMap() {
  var pointed: Product? = none

  live is_resting = dashboard.picked.all.is_empty()
  live spots = if @is_resting {
    orbit.resting_spots()
  } else {
    orbit.spots_by_lift(dashboard.ranked)
  }

  // A product that's picked leaves the map without the pointer ever leaving it.
  task forget_pointed {
    restart on dashboard.picked

    @pointed = none
  }

  <section class="panel" id="map" tabindex="-1">
    <header>
      if @is_resting {
        <h2>"What travels with what"</h2>
        <p class="note">
          "Threads join the strongest pairs, and thicken with lift. Click any product."
        </p>
      } else {
        <h2>"What your picks pull in"</h2>
        <p class="note">
          "Closer is a higher lift. Gold is recommended, and dashed is too rare to tell."
        </p>
      }
    </header>
    <div class="map">
      <svg viewBox="0 0 100 100" aria-hidden="true">
        if @is_resting {
          for category in Category.all { <Aisle category={category}/> }
          for at, pair in dashboard.best_pairs.first_items(max_threads) key at {
            <Thread pair={pair} pointed={@pointed}/>
          }
        } else {
          for lift in orbit.ring_lifts { <Ring lift={lift}/> }
          for spot in @spots if spot.is_featured {
            <line class="spoke" x1="50" y1="50" x2={spot.center.x} y2={spot.center.y}/>
          }
        }
      </svg>
      if not @is_resting { <Hub/> }
      for spot in @spots {
        <Planet
          spot={spot}
          companion={if not @is_resting { dashboard.companion(spot.product) } else { none }}
          on.point={@pointed = if value { some(spot.product) } else { none }}
        />
      }
    </div>
  </section>
}

view Planet(spot: Spot, companion: Companion?, on.point: Bool) {
  live tip = if companion is some(it) {
    describe(it)
  } else {
    "See what sells with {spot.product.label}"
  }

  <button
    class="plain planet aisle-{spot.product.category.name}"
    id="planet-{spot.product.name}"
    class.recommended={companion?.verdict == Verdict.recommended}
    class.unproven={companion?.verdict == Verdict.too_few}
    style.left="{spot.center.x}%"
    style.top="{spot.center.y}%"
    style.width="{spot.size}%"
    style.height="{spot.size}%"
    aria-label={@tip}
    data-tip={@tip}
    on.click={dashboard.set(Pick { topic: :product(spot.product) })}
    on.pointerenter={on.point(true)}
    on.pointerleave={on.point(false)}
    on.focus={on.point(true)}
    on.blur={on.point(false)}
  >
    <span>{spot.product.emoji}</span>
    if spot.is_featured and companion is some(it) { <b>{times(it.lift)}</b> }
  </button>
}

fn describe(it: Companion) -> Text {
  if it.seen == 0 { return "{it.product.label}: in none of these baskets." }
  "{it.product.label}: {times(it.lift)}, in {baskets_text(it.seen)}. {it.verdict.label}."
}

view Hub() {
  <div class="hub picks-{dashboard.picked.all.size}" aria-hidden="true">
    for at, pick in dashboard.picked.all key at {
      <span class.struck={not pick.is_required}>{pick.topic.emoji()}</span>
    }
  </div>
}

view Ring(lift: Int) {
  label = orbit.ring_label_place(lift)

  <circle class="ring" class.usual={lift == 1} cx="50" cy="50" r={orbit.distance_for(F64(lift))}/>
  <text class="ring-label" x={label.x} y={label.y}>"{lift}×"</text>
}

// A category's name, beside its stretch of the rim.
view Aisle(category: Category) {
  products = category.products()
  angle = products.sum(home_angle) / F64(products.size)
  at = Point.at(angle, rim + 5.2)
  upright = if 90.0 < angle < 270.0 { angle - 180.0 } else { angle }

  <text class="aisle aisle-{category.name}" transform="translate({at.x} {at.y}) rotate({upright})">
    {category.label}
  </text>
}

// A thread dips toward the middle, and dips further the further apart its ends are.
view Thread(pair: Pair, pointed: Product?) {
  (from, to) = (home_angle(pair.first), home_angle(pair.second))
  (start, end) = (Point.at(from, rim), Point.at(to, rim))
  dip = max(4.0, rim - 8.0 - start.distance_to(end) * 0.4)
  (leave, arrive) = (Point.at(from, dip), Point.at(to, dip))

  <path
    class="thread aisle-{pair.first.category.name}"
    id="thread-{pair.first.name}-{pair.second.name}"
    class.faded={pointed is some(product) and not pair.products().has(product)}
    stroke-width={(0.1 * pair.lift).round_to(2)}
    d="M {start.x} {start.y} C {leave.x} {leave.y} {arrive.x} {arrive.y} {end.x} {end.y}"
  />
}
