import icons { Icon }
import locale
import widgets/toasts
import ../saves
import ../state
import ../summary { as_message, heading }
import ../words { say }

pub view Masthead() {
  <header>
    <img src="icon.svg" alt="" width="48" height="48"/>
    <hgroup>
      <h1>{say(:title)}</h1>
      <p class="screen-only">{say(:tagline)}</p>
      if state.route is some(route) {
        for i, line in heading(route) key i { <p class="paper-only">{line}</p> }
      }
    </hgroup>
    <div class="row screen-only">
      <OtherLanguage/>
      <button disabled={state.route is none} on.click={copy_list()}>
        <Icon name={icons.clipboard_copy}/>{say(:copy_list)}
      </button>
      <button disabled={state.route is none} on.click={Window.print()}>
        <Icon name={icons.printer}/>{say(:print)}
      </button>
    </div>
  </header>
}

// The build writes a document for each language. A static host goes by its name, and Stet's own
// server goes by `lang`.
view OtherLanguage() {
  if locale.language() == "ar" {
    <a class="button ghost" href="index.html?lang=en" lang="en">"English"</a>
  } else {
    <a class="button ghost" href="index.ar.html?lang=ar" lang="ar">"العربية"</a>
  }
}

action copy_list() {
  skip if running

  route = state.route else return
  if await Clipboard.write(
    as_message(route, state.diameter, is_obstacle_lost: saves.is_obstacle_lost)
  ) {
    toasts.show(say(:copied), kind: :success)
  } else {
    toasts.show(say(:not_copied), kind: :error)
  }
}
