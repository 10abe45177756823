import widgets/toasts
import ./views/findings { Findings }
import ./views/inspector { Inspector }
import ./views/plan_map { PlanMap }
import ./views/top_bar { TopBar }

view Page() {
  <div class="page">
    <TopBar/>
    <main>
      <PlanMap/>
      <aside><Findings/><Inspector/></aside>
    </main>
    <toasts.ToastList/>
  </div>
}
