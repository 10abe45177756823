import ./views/inspector { Inspector }
import ./views/plan_map { PlanMap }
import ./views/top_bar { TopBar }

view Page() {
  <div class="page">
    <TopBar/>
    <main>
      <PlanMap/>
      <aside><Inspector/></aside>
    </main>
  </div>
}
