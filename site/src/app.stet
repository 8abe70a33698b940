import widgets/shortcuts
import widgets/tabs
import widgets/toasts
import widgets/tooltips
import ./board/board { Board }
import ./board/timeline { Timeline }
import ./board/toolbar { Toolbar }
import ./books
import ./files { SampleNotice }
import ./forms/forms { OpenForm }
import ./journal { Journal }
import ./masthead { Masthead }
import ./seasons { OutOfStepNotices }
import ./tally/tally { Tally, VerdictBadge }
import ./unreadable { UnreadableNotices }

type Shortcut = undo | redo

table Screen | title: Str {
  board      | "Board"
  tally      | "Year-end tally"
  journal    | "Journal"
}

var screen = Screen.board

view Page() {
  var listener = shortcuts.Listener()
  live commands = [
    shortcuts.Command { id: Shortcut.undo, label: "Undo", keys: "mod+z" },
    shortcuts.Command { id: Shortcut.redo, label: "Redo", keys: "mod+shift+z" },
  ]

  fn press(key: KeyEvent) {
    match @listener.press(key, @commands) else return {
      :undo => books.undo_change()
      :redo => books.redo_change()
    }
  }

  <div class="app" on.keydown={press(event)}>
    <Masthead/>
    <tabs.Tabs
      id="screens"
      class="screens"
      aria-label="Screens"
      items={Screen.all}
      selected={@screen}
      on.select={@screen = value}
    >
      view label(choice) {
        "{choice.title} "
        if choice == :tally { <VerdictBadge/> }
      }
    </tabs.Tabs>
    <main>
      <UnreadableNotices/>
      <SampleNotice/>
      <OutOfStepNotices/>
      <tabs.Panel id="screens">
        match @screen {
          :board => {
            <Timeline/>
            <Toolbar/>
            <Board/>
          }
          :tally => <Tally/>
          :journal => <Journal/>
        }
      </tabs.Panel>
    </main>
    <OpenForm/>
    <toasts.ToastList/>
    <tooltips.Tooltips/>
  </div>
}
