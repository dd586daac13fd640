// The list of who missed what. Pressing a line shows it in the picture.
import ./clock
import ./hours { Office }
import ./names { trouble_text }
import ./sky
import ./troubles { Reason, Trouble, troubles_of }

pub live listed = troubles_of(sky.day, sky.lesson.goals())

// This leaves out the names and the figures, so a line stays pressed while it's being mended.
var pressed: (Office, Reason)? = none

pub live highlighted = if @pressed is none {
  none
} else {
  @listed.first_where(is_pressed)?.reason.link()
}

fn is_pressed(trouble: Trouble) -> Bool { @pressed == (trouble.office, trouble.reason) }

fn press(trouble: Trouble) {
  clock.stop_at(trouble.office.ends)
  @pressed = (trouble.office, trouble.reason)

  // On a phone, the picture may have been scrolled away.
  Window.scroll_into_view("sky")
}

task let_go_after_the_bell {
  restart on clock.minute

  if @pressed is some((office, _)) and clock.minute != office.ends { @pressed = none }
}

pub view TroubleList() {
  if sky.report.population == 0 {
    <p class="no-lanes">"Nobody lives here yet, so nobody misses anything."</p>
  } else if @listed.is_empty() {
    <p class="no-lanes">"Nobody misses anything that this sky asks for."</p>
  } else {
    <ul class="troubles" aria-label="Who missed what">
      for at, trouble in @listed key at {
        <li>
          <button class="plain" aria-current={is_pressed(trouble)} on.click={press(trouble)}>
            <strong>"{trouble.office.title}: "</strong>
            <span>{trouble_text(sky.day, trouble)}</span>
          </button>
        </li>
      }
    </ul>
  }
}
