// A monastery can be sent to a friend, as a link that holds its plan.
import browser
import router
import widgets/dialog
import widgets/toasts
import ./lessons { Lesson }
import ./plans { mobile_from, plan_of }
import ./replacing
import ./sky

task open_link {
  plan = router.query("plan") else return

  // Otherwise a reload would offer it again.
  router.replace("/")
  mobile = mobile_from(plan, Lesson.visit.lift)
    else return toasts.show("That link doesn't hold a monastery that can be hung.", kind: :warning)

  replacing.offer_link(mobile)
}

pub view ShareDialog(on.close) {
  var link = "{window.location.origin}/?plan={plan_of(sky.mobile)}"
  var outcome = ""

  // In a short window, it would open scrolled down to the button that has the focus.
  task show_title { Window.scroll("share", 0, 0) }

  <dialog.Dialog id="share" class="stack" aria-label="Share this monastery" on.close={on.close()}>
    <h2>"Share this monastery"</h2>
    <label>
      "Link"
      <textarea readonly value={@link}></textarea>
    </label>
    <p>"Whoever opens it gets a copy to watch and to change."</p>
    <div class="row">
      <p role="status">{@outcome}</p>
      <button class="end" on.click={on.close()}>"Done"</button>
      <button
        class="primary"
        autofocus
        on.click={
          @outcome = if await Clipboard.write(@link) {
            "Copied."
          } else {
            "Please copy it by hand."
          }
        }
      >
        "Copy the link"
      </button>
    </div>
  </dialog.Dialog>
}
