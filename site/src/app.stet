import widgets/toasts
import ./dashboard
import ./views/charts { Charts }
import ./views/findings { Findings }
import ./views/link_warning { LinkWarning }
import ./views/orbit_map { OrbitMap }
import ./views/overlap_chart { OverlapChart }
import ./views/pair_table { PairTable }
import ./views/pick_bar { PickBar }
import ./views/plan_panel { PlanPanel }
import ./views/ranking { Ranking }
import ./views/receipts { Receipts }
import ./views/settings { Settings }
import ./views/shelves { Shelves }
import ./views/tips { Tips }

view Page() {
  <LinkWarning/>
  <div class="awning"></div>
  <div class="page">
    <header class="masthead">
      <h1>"What Sells Together"</h1>
      <Settings/>
    </header>
    <PickBar/>
    <div class="floor"><Shelves/><Answers/></div>
  </div>
  <toasts.ToastList/>
  <Tips/>
}

view Answers() {
  live has_baskets = not dashboard.matching.is_empty()

  <main>
    <Findings/>
    <div class="panels" class.first-screen={dashboard.picked.all.is_empty()}>
      if @has_baskets {
        <div class="side-by-side"><OrbitMap/><Charts/></div>
      }
      <div class="side-by-side">
        <OverlapChart/>
        if @has_baskets { <Receipts/> }
      </div>
    </div>
    if dashboard.picked.all.is_empty() { <PairTable/> } else if @has_baskets { <Ranking/> }
    <PlanPanel/>
  </main>
}
