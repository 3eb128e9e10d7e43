import icons { Icon }
import ./state
import ./views/detail { Detail }
import ./views/label_list { LabelList }

view Page() {
  <div class="app">
    <header class="top">
      <h1><Icon name={icons.locate_fixed}/>"Specimen Localities"</h1>
      <p class="wide-only">"From the words on an old label to an honest circle."</p>
    </header>
    <main class="desk">
      <section class="drawer"><LabelList/></section>
      if state.selected is some(specimen) { <Detail specimen={specimen} key={specimen.id}/> }
    </main>
  </div>
}
