// "Start over", a solution and a link each replace the whole monastery, so they ask first.
import widgets/dialog
import ./mobile { Mobile }
import ./sky
import ./workshop

live start = sky.progress.start_of(sky.lesson)

pub action start_over() {
  skip if running

  if sky.mobile == @start or await agrees_to("Replace this monastery, and start over?") {
    workshop.replace_with(@start)
  }
}

pub action offer_solution(take solution: Mobile) {
  skip if running

  if await may_hang(solution, "a solution") { workshop.replace_with(solution) }
}

// A friend's monastery gets a sky of its own, so that it replaces no lesson's work.
pub action offer_link(take sent: Mobile) {
  skip if running

  workshop.open(:visit)
  if not await may_hang(sent, "the one in the link") { return }
  workshop.replace_with(sent)
  sky.save_as_sent(sent)
}

// The player is asked if there's anything to lose. An earlier link's monastery counts even if they
// haven't changed it, so this looks at the lesson's own start, which for a friend's sky is empty.
fn may_hang(other: Mobile, name: Str) -> Bool {
  has_nothing_to_lose = sky.mobile == sky.lesson.start() or sky.mobile == other
  has_nothing_to_lose or await agrees_to("Replace this monastery with {name}?")
}

fn agrees_to(question: Str) -> Bool {
  await dialog.confirm(
    question,
    detail: "Undo can bring it back, but not once this page is reloaded or closed, or another tab "
      + "changes this sky.",
    accept: "Replace it",
    decline: "Keep it",
    is_destructive: true,
  )
}
