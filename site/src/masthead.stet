import icons { Icon }
import ./board/pictures { Animal }
import ./books
import ./files { BooksMenu }
import ./seasons { SeasonMenu }

pub view Masthead() {
  <header class="masthead">
    <Animal class={:cows}/>
    <hgroup>
      <p>"Herd Class Tally"</p>
      <h1>{books.farm.name}</h1>
    </hgroup>
    <div class="row tools">
      <SeasonMenu/>
      <BooksMenu/>
      <button
        class="icon"
        aria-label="Undo"
        data-tip="Undo"
        disabled={not books.can_undo}
        on.click={books.undo_change()}
      >
        <Icon name={icons.undo_2}/>
      </button>
      <button
        class="icon"
        aria-label="Redo"
        data-tip="Redo"
        disabled={not books.can_redo}
        on.click={books.redo_change()}
      >
        <Icon name={icons.redo_2}/>
      </button>
    </div>
  </header>
}
