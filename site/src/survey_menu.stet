// The menu for moving between surveys.
import icons { Icon }
import widgets/dialog
import widgets/menus
import ./library

action ask_to_remove() {
  skip if running

  id = copy library.open_id
  is_sure = if id == library.sample_id {
    await dialog.confirm(
      "Start the sample again?",
      detail: "Its decisions, its corrections and its rule will be reset.",
      accept: "Start again",
      is_destructive: true,
    )
  } else {
    await dialog.confirm(
      "Delete {library.survey.site}?",
      detail: "Its peaks and decisions will be removed from this browser. This can't be undone.",
      accept: "Delete",
      is_destructive: true,
    )
  }

  if is_sure { library.remove(id) }
}

pub view SurveyMenu() {
  <menus.Menu id="surveys" class="survey-menu">
    view label() {
      <span>{library.survey.title()}</span><Icon name={icons.chevron_down}/>
    }
    for (id, title) in library.titles key id {
      <menus.RadioItem checked={id == library.open_id} on.click={library.open(id)}>
        {title}
      </menus.RadioItem>
    }
    <hr/>
    <menus.MenuItem on.click={ask_to_remove()}>
      if library.open_id == library.sample_id {
        "Start the sample again…"
      } else {
        "Delete this survey…"
      }
    </menus.MenuItem>
  </menus.Menu>
}
