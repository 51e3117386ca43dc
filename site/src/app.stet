import widgets/dialog
import widgets/tooltips
import ./state
import ./views/cover { Cover }
import ./views/desk { Desk }
import ./views/masthead { Masthead }
import ./views/meeting { Meeting }

// Your letters can't be got back, so no handler burns them without asking.
claim before state.forget() { dialog.confirm returned true }

// The page is all paper and clay, so it stays light whatever the device prefers.
view Page() {
  <div class="light page">
    if state.has_begun {
      <Masthead/>
      if state.visit is some(visit) { <Meeting visit={visit}/> } else { <Desk/> }
    } else {
      <Cover/>
    }
    <dialog.ConfirmDialog/>
    <tooltips.Tooltips/>
  </div>
}
