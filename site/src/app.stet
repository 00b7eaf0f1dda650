import icons { Icon }
import widgets/dialog
import widgets/toasts
import widgets/tooltips
import ./answer { Answer }
import ./comparison { Comparison }
import ./desk
import ./entries { Entries }
import ./everyone { Everyone }
import ./timeline { Timeline }
import ./unread_notice { UnreadNotices }

view Page() {
  <header class="masthead">
    <h1><Icon name={icons.library_big}/>"When Is My Turn"</h1>
    <p>"A waiting list calculator for libraries"</p>
    <Toolbar/>
  </header>
  <UnreadNotices/>
  <main class="workspace">
    <div class="headline"><Answer/></div>
    <Entries/>
    <div class="details"><Timeline/><Comparison/><Everyone/></div>
  </main>
  <dialog.ConfirmDialog/>
  <toasts.ToastList/>
  <tooltips.Tooltips/>
}

view Toolbar() {
  live is_blank =
    desk.list.title.is_empty() and desk.list.readers.is_empty() and desk.list.holdings.is_empty()

  action start_afresh() {
    skip if running

    if not await desk.start_afresh() { return }
    toasts.show("The list is cleared. Undo brings it back.")
    Window.focus("title")
  }

  <div class="toolbar">
    if desk.is_example { <span class="badge">"Example list"</span> }
    <button
      class="ghost icon"
      aria-label="Undo"
      data-tip="Undo"
      disabled={not desk.can_undo}
      on.click={desk.undo()}
    >
      <Icon name={icons.undo_2}/>
    </button>
    <button
      class="ghost icon"
      aria-label="Redo"
      data-tip="Redo"
      disabled={not desk.can_redo}
      on.click={desk.redo()}
    >
      <Icon name={icons.redo_2}/>
    </button>
    if @is_blank {
      <button class="ghost" on.click={desk.show_example()}>"Show an example"</button>
    }
    <button disabled={@is_blank} on.click={start_afresh()}>"Start a new list"</button>
  </div>
}
