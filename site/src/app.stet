import ./board/board { Board }
import ./board/pictures { Animal }
import ./board/timeline { Timeline }
import ./books

view Page() {
  <div class="app">
    <header class="masthead">
      <Animal class={:cows}/>
      <hgroup>
        <p>"Herd Class Tally"</p>
        <h1>"{books.farm.name}, {books.calendar.title()}"</h1>
      </hgroup>
    </header>
    <main><Timeline/><Board/></main>
  </div>
}
