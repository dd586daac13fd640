// The choice of lesson, and how far the monastery has got toward its goals.
import icons { Icon }
import widgets/tabs
import ./advice { Advice }
import ./clock
import ./goals { Goal }
import ./lessons { Lesson }
import ./replacing
import ./sky
import ./workshop

fn go_to(lesson: Lesson) {
  if lesson == sky.lesson { return }
  workshop.open(lesson)
  clock.start_day()
}

pub view LessonTabs() {
  <tabs.Tabs
    id="lessons"
    class="lesson-tabs"
    aria-label="Lessons"
    items={sky.progress.lessons()}
    selected={sky.lesson}
    on.select={go_to(value)}
  >
    view label(lesson) {
      is_passed = lesson != :old_house and sky.progress.has_passed(lesson)
      <span class="seal" class.is-passed={is_passed} data-tip={lesson.title} aria-hidden="true">
        match lesson {
          :old_house => <Icon name={icons.house}/>
          :open_sky => <Icon name={icons.wind}/>
          :visit => <Icon name={icons.mail}/>
          else => "{Int(lesson)}"
        }
      </span>
      <span class="sr-only">
        {lesson.title} if is_passed { ", passed" }
      </span>
    }
  </tabs.Tabs>
}

pub view LessonPanel() {
  live lesson = sky.lesson

  <tabs.Panel id="lessons" class="lesson">
    <h2>{@lesson.title}</h2>
    <p class="brief">{@lesson.brief()}</p>
    <ul class="goals" aria-label="Goals">
      for at, goal in @lesson.goals() key at { <GoalRow goal={goal}/> }
    </ul>
    if not sky.is_passed { <Advice/> }
    if @lesson == :old_house {
      <button class="primary" on.click={go_to(:first_bridge)}>"Learn to hang your own"</button>
    } else if sky.is_passed {
      <div class="passed" role="status">
        <strong>"Gracefully hung."</strong>
        if @lesson.next() is some(next) {
          <button class="primary" on.click={go_to(next)}>"Next: {next.title}"</button>
        }
      </div>
    } else if @lesson.solution() is some(solution) {
      <button class="link" on.click={replacing.offer_solution(solution)}>"Show me one way"</button>
    }
  </tabs.Panel>
}

view GoalRow(goal: Goal) {
  live is_met = goal.is_met(sky.report)

  <li class.is-met={@is_met}>
    <span role="img" aria-label={if @is_met { "Met" } else { "Not met" }}>
      <Icon name={if @is_met { icons.circle_check } else { icons.circle_dashed }}/>
    </span>
    <span class="goal">{goal.title()}</span>
    <span class="figure">{goal.figure(sky.report)}</span>
  </li>
}
