import icons { Icon }
import widgets/dialog
import widgets/shortcuts
import widgets/tabs
import widgets/toasts
import widgets/tooltips
import ./book
import ./forms/forms { AddMenu, OpenForm }
import ./growth/growth { GrowthScreen }
import ./logbook { Logbook }
import ./paste_guard
import ./setup/setup { SetupScreen }
import ./sheet/sheet { SheetScreen }
import ./silos/ordering

// No handler saves a farm except through `book.save`, which only takes one whose records agree.
claim never uses Storage.set except [book.save, ordering.choose_weeks]

table Screen | label: Str {
  sheet      | "Sheet"
  growth     | "Growth"
  logbook    | "Logbook"
  setup      | "Farm"
}

var current = Screen.sheet

type Command = undo | redo

const commands = [
  shortcuts.Command { id: Command.undo, label: "Undo", keys: "mod+z" },
  shortcuts.Command { id: Command.redo, label: "Redo", keys: "mod+shift+z" },
]

view Page() {
  var listener = shortcuts.Listener()

  <div
    class="app"
    on.beforeinput={paste_guard.refuse_several_figures(event)}
    on.keydown={
      command = @listener.press(event, commands) else return
      match command {
        :undo => book.undo_change()
        :redo => book.redo_change()
      }
    }
  >
    <header class="masthead">
      <h1><Icon name={icons.fish}/>{book.farm.name} <small>" Feed sheet"</small></h1>
      <tabs.Tabs
        id="screens"
        aria-label="Screens"
        items={Screen.all}
        selected={@current}
        on.select={@current = value}
      >
        view label(tab) { {tab.label} }
      </tabs.Tabs>
      <div class="tools">
        <AddMenu/>
        <button
          class="ghost icon"
          aria-label="Undo"
          data-tip="Undo"
          disabled={not book.can_undo}
          on.click={book.undo_change()}
        >
          <Icon name={icons.undo_2}/>
        </button>
        <button
          class="ghost icon"
          aria-label="Redo"
          data-tip="Redo"
          disabled={not book.can_redo}
          on.click={book.redo_change()}
        >
          <Icon name={icons.redo_2}/>
        </button>
      </div>
    </header>
    <main>
      <tabs.Panel id="screens">
        match @current {
          :sheet => <SheetScreen/>
          :growth => <GrowthScreen/>
          :logbook => <Logbook/>
          :setup => <SetupScreen/>
        }
      </tabs.Panel>
    </main>
    <OpenForm/>
    <dialog.ConfirmDialog/>
    <toasts.ToastList/>
    <tooltips.Tooltips/>
  </div>
}
