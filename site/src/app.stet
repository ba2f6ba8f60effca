// A desk for reviewing trackside sound traces, and working out a site's level from the valid
// passes.
import icons { Icon }
import site
import widgets/dialog
import widgets/shortcuts
import widgets/tabs
import widgets/toasts
import widgets/tooltips
import ./day_strip { DayStrip }
import ./decision_bar { OtherReasonDialog }
import ./desk { Screen }
import ./evidence_screen { EvidenceScreen }
import ./help_dialog { HelpDialog }
import ./keys
import ./library
import ./load_dialog { LoadDialog }
import ./peak_panel { PeakPanel }
import ./queue { Queue }
import ./result_panel { ResultPanel }
import ./survey_menu { SurveyMenu }
import ./trains_screen { TrainsScreen }

const config = site.Config { base: "./" }

var is_loading_files = false
var shows_help = false

view Page() {
  var listener = shortcuts.Listener()
  live commands = if desk.screen == :review { keys.in_review() } else { keys.anywhere() }

  <div
    class="app"
    on.keydown={
      if @listener.press(event, @commands) is some(action) { keys.run(action, event.repeat) }
    }
  >
    if library.is_ready {
      <Bar/>
      <main class="screen" key={library.open_id}>
        <tabs.Panel id="screens">
          match desk.screen {
            :review => <Workbench/>
            :trains => <TrainsScreen/>
            :evidence => <EvidenceScreen/>
          }
        </tabs.Panel>
      </main>
    } else {
      <main class="empty" aria-busy="true">"Opening the survey…"</main>
    }
    if @is_loading_files { <LoadDialog on.close={@is_loading_files = false}/> }
    if @shows_help { <HelpDialog on.close={@shows_help = false}/> }
    <OtherReasonDialog/>
    <dialog.ConfirmDialog/>
    <toasts.ToastList/>
    <tooltips.Tooltips/>
  </div>
}

view Bar() {
  <header class="bar">
    <h1><Icon name={icons.train_front}/><span>"Pass Review"</span></h1>
    <SurveyMenu/>
    <tabs.Tabs
      id="screens"
      aria-label="Screens"
      items={Screen.all}
      selected={desk.screen}
      on.select={desk.show(value)}
    >
      view label(screen) { {screen.label} }
    </tabs.Tabs>
    <Tool class="end" label="Undo" disabled={not desk.can_undo} on.click={desk.undo()}>
      <Icon name={icons.undo_2}/>
    </Tool>
    <Tool label="Redo" disabled={not desk.can_redo} on.click={desk.redo()}>
      <Icon name={icons.redo_2}/>
    </Tool>
    <Tool label="Help" on.click={@shows_help = true}>
      <Icon name={icons.circle_question_mark}/>
    </Tool>
    <button class="load-files" aria-label="Load files" on.click={@is_loading_files = true}>
      <Icon name={icons.folder_open}/><span>"Load files"</span>
    </button>
  </header>
}

view Tool(label: Str, children: view(), ...button) {
  <button class="icon" aria-label={label} data-tip={label} ...>children()</button>
}

view Workbench() {
  <div class="workbench">
    <DayStrip/>
    <Queue/>
    if desk.selected is some(pass) { <PeakPanel pass={pass}/> }
    <ResultPanel/>
  </div>
}
