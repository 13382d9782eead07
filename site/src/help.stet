// A short guide, in a dialog.
import icons { Icon }
import widgets/dialog
import widgets/shortcuts
import ./commands

pub view Help(on.close) {
  <dialog.Dialog aria-label="How it works" on.close={on.close()}>
    <header>
      <h2>"How it works"</h2>
      <button class="ghost icon" aria-label="Close" on.click={on.close()}>
        <Icon name={icons.x}/>
      </button>
    </header>
    <ol>
      <li>
        <b>"Draw the plantation. "</b>
        "Add stands, junctions and mills, and join them with roads. The map is a sketch, so pick each road and type its real length."
      </li>
      <li>
        <b>"Each stand gets its cheapest truck and route. "</b>
        "A bridge has to hold the truck fully loaded, and dirt roads close in the rains. Loads are rounded up, and each pays for the drive out and back."
      </li>
      <li>
        <b>"Propose upgrades. "</b>
        "Pick a road to price a better surface or a stronger bridge, or to mark it as not yet built. An upgrade pays for itself if it saves more over these harvests than it costs."
      </li>
      <li>
        <b>"Give it dates. "</b>
        "Each stand has a harvest year, and each upgrade a year when it's ready and a yearly upkeep. Set an interest rate under Years, and later payments count for less."
      </li>
    </ol>
    <h3>"Keys"</h3>
    <shortcuts.Sheet commands={commands.all}/>
    <p class="footnote">"Your plan is saved in this browser, and is sent nowhere."</p>
  </dialog.Dialog>
}
