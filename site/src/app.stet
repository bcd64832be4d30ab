import widgets/toasts
import widgets/tooltips
import ./dashboard
import ./views/charts { Charts }
import ./views/findings { Findings }
import ./views/overlap_chart { OverlapChart }
import ./views/pick_bar { PickBar }
import ./views/ranking { Ranking }
import ./views/settings { Settings }
import ./views/shelves { Shelves }

view Page() {
  <div class="awning"></div>
  <div class="page">
    <header class="masthead">
      <h1>"What Sells Together"</h1>
      <p>"Pick a product, and see what goes home with it."</p>
      <Settings/>
    </header>
    <PickBar/>
    <div class="floor">
      <Shelves/>
      <main>
        <Findings/><Charts/>
        <OverlapChart/> if not dashboard.picked.all.is_empty()
            and not dashboard.matching.is_empty() {
          <Ranking/>
        }
      </main>
    </div>
  </div>
  <toasts.ToastList/>
  <tooltips.Tooltips/>
}
