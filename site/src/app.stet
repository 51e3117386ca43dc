import widgets/dialog
import widgets/tooltips
import ./state
import ./views/cover { Cover }
import ./views/desk { Desk }
import ./views/masthead { Masthead }
import ./views/meeting { Meeting }
import ./views/shield { Shield, ShieldedConfirmDialog }

// Your letters can't be got back, so no handler burns them without asking.
claim before state.make(move) { move != :burn or dialog.confirm returned true }

// Nor can one get at the save in any other way.
claim never uses Storage.set except [state.make]

// The page is all paper and clay, so it stays light whatever the device prefers.
view Page() {
  <div class="light page">
    if state.has_begun {
      <Masthead/>
      if state.visit is some(visit) { <Meeting visit={visit}/> } else { <Desk/> }
    } else {
      <Cover/>
    }
    <ShieldedConfirmDialog/>
    <Shield/>
    <tooltips.Tooltips/>
  </div>
}
