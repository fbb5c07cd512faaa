// The buttons that start a lesson, and the captions of a lesson or a new experiment.
import icons { Icon }
import ../world/clock
import ../world/migration
import ./director
import ./lessons { Lesson }
import ./state

pub view LessonPanel() {
  <section class="lessons" aria-label="Lessons">
    <h2>"Show me"</h2>
    for lesson in Lesson.all {
      <button
        class="small"
        aria-pressed={director.lesson == lesson}
        on.click={director.begin_lesson(lesson)}
      >
        {lesson.title}
      </button>
    }
  </section>
}

live caption: Text? = if director.showing is some(showing) {
  showing.chapter()?.caption else "Clearing the sky, and hurrying on to morning…"
} else if director.is_hurrying {
  "Hurrying on to morning…"
} else if director.is_setting_up {
  nest = migration.nest_on(clock.day_of(state.world.tick))
  "A new flock is at {nest.name}. Set your tricks, paint any weather, and press Play."
} else {
  none
}

// It isn't a toast, since it has to follow the world's clock, which can be paused.
pub view Caption() {
  <div class="captions">
    <div class="caption" class.showing={@caption is not none}>
      <p role="status">{@caption else ""}</p>
      if director.lesson is not none {
        <button
          class="icon ghost small"
          aria-label="End the lesson"
          on.click={director.end_lesson()}
        >
          <Icon name={icons.x}/>
        </button>
      }
    </div>
  </div>
}
