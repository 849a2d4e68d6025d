import widgets/toasts
import widgets/tooltips
import ./advice { Advice }
import ./columns { Columns }
import ./cost_bar { CostBar }
import ./summary { Summary }

view Page() {
  <div class="page">
    <header class="masthead dark"><h1>"Must Should Could"</h1></header>
    <main>
      <section class="overview dark" aria-label="Budget and total">
        <div class="standing"><Summary/><CostBar/></div>
      </section>
      <div class="workspace"><Columns/><Advice/></div>
    </main>
    <toasts.ToastList/>
    <tooltips.Tooltips/>
  </div>
}
