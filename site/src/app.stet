import router
import widgets/toasts
import widgets/tooltips
import ./dashboard
import ./views/charts { Charts }
import ./views/findings { Findings }
import ./views/link_warning { LinkWarning }
import ./views/orbit_map { OrbitMap }
import ./views/overlap_chart { OverlapChart }
import ./views/pair_table { PairTable }
import ./views/pick_bar { PickBar }
import ./views/plan_panel { PlanPanel }
import ./views/ranking { Ranking }
import ./views/receipts { Receipts }
import ./views/settings { Settings }
import ./views/shelves { Shelves }

view Page() {
  <LinkWarning/>
  <div class="awning"></div>
  <div class="page">
    <header class="masthead">
      <h1>"What Sells Together"</h1>
      <Settings/>
    </header>
    <PickBar/>
    <div class="floor"><Shelves/><Answers/></div>
  </div>
  <toasts.ToastList/>

  // A tooltip keeps the words that it opened with, and any figure may change with the address.
  <tooltips.Tooltips key={router.url}/>
}

view Answers() {
  live has_baskets = not dashboard.matching.is_empty()

  <main>
    <Findings/>
    <div class="panels" class.first-screen={dashboard.picked.all.is_empty()}>
      if @has_baskets {
        <div class="side-by-side"><OrbitMap/><Charts/></div>
      }
      <div class="side-by-side">
        <OverlapChart/>
        if @has_baskets { <Receipts/> }
      </div>
    </div>
    if dashboard.picked.all.is_empty() { <PairTable/> } else if @has_baskets { <Ranking/> }
    <PlanPanel/>
  </main>
}
