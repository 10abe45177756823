import uploads
import widgets/toasts
import widgets/tooltips
import ./session
import ./views/editor { Editor }
import ./views/findings { Findings }
import ./views/guide { Guide }
import ./views/inspector { Inspector }
import ./views/plan_map { PlanMap }
import ./views/ranking { Ranking }
import ./views/report_text { ReportText }
import ./views/top_bar { TopBar }

view Page() {
  <div on.paste={paste(event)} on.keydown={guide.press(event)}>
    <uploads.DropZone class="page" on.files={editor.receive_files(value)}>
      <TopBar/>
      <main>
        <PlanMap/>
        <aside><Findings/><Inspector/></aside>
        <div class="lower"><Ranking key={session.text}/><ReportText/></div>
      </main>
      <Editor/>
    </uploads.DropZone>
    <Guide/>
    <tooltips.Tooltips/>
    <toasts.ToastList/>
  </div>
}

fn paste(event: TextEvent) {
  if event.in_text_field { return }

  // The editor may open and take the focus, and would then get the text a second time.
  event.prevent_default()
  editor.receive(event.text)
}
