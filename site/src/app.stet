import widgets/shortcuts
import widgets/toasts
import widgets/tooltips
import ./board/board { Board }
import ./board/timeline { Timeline }
import ./board/toolbar { Toolbar }
import ./books
import ./forms/forms { OpenForm }
import ./masthead { Masthead }

type Shortcut = undo | redo

view Page() {
  var listener = shortcuts.Listener()
  live commands = [
    shortcuts.Command { id: Shortcut.undo, label: "Undo", keys: "mod+z" },
    shortcuts.Command { id: Shortcut.redo, label: "Redo", keys: "mod+shift+z" },
  ]

  fn press(key: KeyEvent) {
    match @listener.press(key, @commands) else return {
      :undo => books.undo_change()
      :redo => books.redo_change()
    }
  }

  <div class="app" on.keydown={press(event)}>
    <Masthead/>
    <main><Timeline/><Toolbar/><Board/></main>
    <OpenForm/>
    <toasts.ToastList/>
    <tooltips.Tooltips/>
  </div>
}
