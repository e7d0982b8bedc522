import icons { Icon }
import widgets/toasts
import ./book
import ./sheet/screen { SheetScreen }

view Page() {
  <div class="app">
    <header class="masthead">
      <h1><Icon name={icons.fish}/>{book.farm.name} <small>" Feed sheet"</small></h1>
    </header>
    <main><SheetScreen/></main>
    <toasts.ToastList/>
  </div>
}
