import widgets/toasts
import widgets/tooltips
import ./columns { Columns }

view Page() {
  <div class="page">
    <header class="masthead"><h1>"Must Should Could"</h1></header>
    <main><Columns/></main>
    <toasts.ToastList/>
    <tooltips.Tooltips/>
  </div>
}
