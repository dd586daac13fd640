// Asking for a suggestion, and what's said in reply.
import worker
import ./lessons { Lesson }
import ./mobile { Mobile }
import ./names { change_text }
import ./sky
import ./suggestions { Search, Suggestion }
import ./workshop

// The search reports its progress after this many changes.
const batch = 10

type Reply = unasked | searching(tried: Int, total: Int) | done(Suggestion?) | unavailable

var asked_about: (Lesson, Mobile)? = none
var latest = Reply.unasked

// A reply is only ever shown with the monastery that it's about.
live reply = if @asked_about == (sky.lesson, sky.mobile) { @latest } else { :unasked }

pub live suggestion = if @reply is :done(found) { found } else { none }

// Nor does a reply come back when its monastery does.
task withdraw_after_a_change {
  restart on sky.lesson, sky.mobile

  stop()
}

fn stop() {
  search.stop()
  @latest = :unasked
}

// Each change takes a whole day to judge, so this is done in a worker.
action search() {
  restart if running

  (lesson, mobile) = (sky.lesson, sky.mobile)
  @asked_about = (lesson, mobile)
  @latest = :searching(0, 0)
  var kept = await worker.keep(() => Search(mobile, lesson.goals())) else {
    @latest = :unavailable
    return
  }

  loop {
    (tried, total) = await kept.run((edit it) => {
      for _ in 0..batch { it.try_next() }
      it.progress()
    })

    if tried == total { break }
    @latest = :searching(tried, total)
  }

  @latest = :done(await kept.run((edit it) => it.best))
}

fn try_it() {
  found = @suggestion else return
  workshop.change_to(found.changed)
  if not sky.is_passed { Window.focus("suggest") }
}

pub view Advice() {
  <section class="advice" aria-label="Suggestions">
    // One button both starts and stops the search, so that it keeps the focus.
    <div class="row">
      <button id="suggest" on.click={if @reply is :searching(_, _) { stop() } else { search() }}>
        if @reply is :searching(_, _) { "Stop" } else { "Suggest a change" }
      </button>
      if @reply is :searching(tried, total) {
        <progress aria-label="Changes tried" value={tried} max={max(total, 1)}></progress>
        if total > 0 {
          <small>"{tried.with_commas()} of {total.with_commas()}"</small>
        }
      }
    </div>
    <div role="status">
      match @reply {
        :unasked => {}
        :searching(_, _) => <p class="sr-only">"Searching."</p>
        :done(some(found)) => <Promise found={found}/>
        :done(none) => <p>
          "No small change to one piece helps. It may take a larger change, or another piece."
        </p>
        :unavailable => <p>
          "The search couldn't be loaded. Check your connection, and ask again."
        </p>
      }
    </div>
    if @suggestion is not none {
      <button class="primary" on.click={try_it()}>"Try it"</button>
    }
  </section>
}

view Promise(found: Suggestion) {
  lean = sky.report.steepest_degrees
  is_too_steep =
    sky.lesson.goals().any(goal => goal is :lean_within(_) and not goal.is_met(sky.report))

  <p><strong>{change_text(found.changed, found.change)}</strong></p>
  <p>"Harmony would be {found.harmony}%."</p>
  if is_too_steep and found.lean != lean {
    <p>"The lean would go from {lean.to_fixed(1)}° to {found.lean.to_fixed(1)}°."</p>
  }
  if not found.gained.is_empty() {
    <p>"It gains {found.gained.size.with_noun("goal", "goals")}:"</p>
    <ul>
      for at, goal in found.gained key at { <li>{goal.title()}</li> }
    </ul>
  }
}
