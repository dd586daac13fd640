// Buttons that act on the whole monastery.
import icons { Icon }
import ./commands
import ./history
import ./replacing
import ./sharing { ShareDialog }
import ./stage
import ./workshop

pub view Toolbar() {
  var is_sharing = false

  <div class="toolbar" role="group" aria-label="Monastery">
    <Tool label="Undo" disabled={not history.can_undo} on.click={workshop.undo()}>
      <Icon name={icons.undo_2}/>
    </Tool>
    <Tool label="Redo" disabled={not history.can_redo} on.click={workshop.redo()}>
      <Icon name={icons.redo_2}/>
    </Tool>
    <Tool label="Start over" on.click={replacing.start_over()}>
      <Icon name={icons.rotate_ccw}/>
    </Tool>
    <Tool label="Show loads" aria-pressed={stage.shows_loads} on.click={stage.switch_loads()}>
      <Icon name={icons.weight}/>
    </Tool>
    <Tool label="Share" on.click={@is_sharing = true}><Icon name={icons.share_2}/></Tool>
    <Tool label="How it works" on.click={commands.show_help()}>
      <Icon name={icons.circle_help}/>
    </Tool>
  </div>
  if @is_sharing { <ShareDialog on.close={@is_sharing = false}/> }
}

view Tool(label: Str, children: view(), ...button) {
  <button class="icon ghost" aria-label={label} data-tip={label} data-tip-side="top" ...>
    children()
  </button>
}
