import icons { Icon }
import widgets/dialog
import widgets/toasts
import widgets/tooltips
import ./all_books { AllBooks }
import ./answer { Answer }
import ./book_bar { BookBar }
import ./comparison { Comparison }
import ./desk
import ./entries { Entries }
import ./everyone { Everyone }
import ./history
import ./saving
import ./timeline { Timeline }
import ./unread_notice { UnreadNotices }

view Page() {
  <header class="masthead">
    <h1><Icon name={icons.library_big}/>"When Is My Turn"</h1>
    <p>"A waiting list calculator for libraries"</p>
    <Toolbar/>
  </header>
  <UnreadNotices/>
  <BookBar/>
  <main class="workspace">
    <div class="headline"><Answer/></div>
    // The fields start over with each book, so what was typed for one can't land in another.
    <Entries key={desk.book.id}/>
    <div class="details">
      <Timeline key={desk.book.id}/>
      <Comparison key={desk.book.id}/>
      <Everyone key={desk.book.id}/>
      <AllBooks/>
    </div>
  </main>
  <dialog.ConfirmDialog/>
  <toasts.ToastList/>
  <tooltips.Tooltips/>
}

view Toolbar() {
  <div class="toolbar">
    if saving.is_example { <span class="badge">"Example list"</span> }
    <button
      class="ghost icon"
      aria-label="Undo"
      data-tip="Undo"
      disabled={not history.can_undo}
      on.click={desk.undo()}
    >
      <Icon name={icons.undo_2}/>
    </button>
    <button
      class="ghost icon"
      aria-label="Redo"
      data-tip="Redo"
      disabled={not history.can_redo}
      on.click={desk.redo()}
    >
      <Icon name={icons.redo_2}/>
    </button>
  </div>
}
