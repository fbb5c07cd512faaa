// The buttons that start a lesson, and its captions.
import icons { Icon }
import ./lessons { Lesson }
import ./state

pub view LessonPanel() {
  <section class="lessons" aria-label="Lessons">
    <h2>"Show me"</h2>
    for lesson in Lesson.all {
      <button
        class="small"
        aria-pressed={state.showing?.lesson == lesson}
        on.click={state.begin_lesson(lesson)}
      >
        {lesson.title}
      </button>
    }
  </section>
}

pub view Caption() {
  <div class="caption" class.showing={state.showing is not none}>
    <p role="status">
      if state.showing is some(showing) {
        {
          showing.stage(state.world.tick)?.caption
            else "Clearing the sky, and hurrying on to morning…"
        }
      }
    </p>
    if state.showing is not none {
      <button class="icon ghost small" aria-label="End the lesson" on.click={state.end_lesson()}>
        <Icon name={icons.x}/>
      </button>
    }
  </div>
}
