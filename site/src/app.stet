import widgets/toasts
import ./views/findings { Findings }
import ./views/inspector { Inspector }
import ./views/plan_map { PlanMap }
import ./views/ranking { Ranking }
import ./views/top_bar { TopBar }
import ./session

view Page() {
  <div class="page">
    <TopBar/>
    <main>
      <PlanMap/>
      <aside><Findings/><Inspector/></aside>
      <div class="lower"><Ranking key={session.sample}/></div>
    </main>
    <toasts.ToastList/>
  </div>
}
