import widgets/toasts
import ./views/editor { Editor }
import ./views/findings { Findings }
import ./views/inspector { Inspector }
import ./views/plan_map { PlanMap }
import ./views/ranking { Ranking }
import ./views/report_text { ReportText }
import ./views/top_bar { TopBar }
import ./session

view Page() {
  <div class="page">
    <TopBar/>
    <main>
      <PlanMap/>
      <aside><Findings/><Inspector/></aside>
      <div class="lower"><Ranking key={session.text}/><ReportText/></div>
    </main>
    <Editor/>
    <toasts.ToastList/>
  </div>
}
