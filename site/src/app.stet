// A desk for reviewing trackside sound traces, and working out a site's level from the valid
// passes.
import icons { Icon }
import site
import widgets/dialog
import widgets/toasts
import widgets/tooltips
import ./day_strip { DayStrip }
import ./decision_bar { OtherReasonDialog }
import ./desk
import ./library
import ./load_dialog { LoadDialog }
import ./peak_panel { PeakPanel }
import ./queue { Queue }
import ./result_panel { ResultPanel }
import ./survey_menu { SurveyMenu }

const config = site.Config { base: "./" }

view Page() {
  var is_loading_files = false

  <div class="app">
    <header class="bar">
      <h1><Icon name={icons.train_front}/>"Pass Review"</h1>
      <SurveyMenu/>
      <button
        class="icon end"
        aria-label="Undo"
        data-tip="Undo"
        disabled={not desk.can_undo}
        on.click={desk.undo()}
      >
        <Icon name={icons.undo_2}/>
      </button>
      <button
        class="icon"
        aria-label="Redo"
        data-tip="Redo"
        disabled={not desk.can_redo}
        on.click={desk.redo()}
      >
        <Icon name={icons.redo_2}/>
      </button>
      <button on.click={@is_loading_files = true}>
        <Icon name={icons.folder_open}/><span>"Load files"</span>
      </button>
    </header>
    if library.is_ready {
      <main class="workbench" key={library.open_id}>
        <DayStrip/>
        <Queue/>
        if desk.selected is some(pass) { <PeakPanel pass={pass}/> }
        <ResultPanel/>
      </main>
    } else {
      <main class="empty" aria-busy="true">"Opening the survey…"</main>
    }
    if @is_loading_files { <LoadDialog on.close={@is_loading_files = false}/> }
    <OtherReasonDialog/>
    <dialog.ConfirmDialog/>
    <toasts.ToastList/>
    <tooltips.Tooltips/>
  </div>
}
