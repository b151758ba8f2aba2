import ../changes
import ../lab
import ../rules/lessons { Lesson }

pub view LessonPicker() {
  // A moral is only true of its own scenario, so it goes as soon as anything is changed.
  live current = Lesson.all.first_where(lesson => lesson.scenario() == lab.scenario)

  <section class="lessons">
    <h2>"Classic cases"</h2>
    <div>
      for lesson in Lesson.all {
        <button
          class="small"
          aria-pressed={@current == lesson}
          on.click={changes.start_over(lesson.scenario())}
        >
          {lesson.title}
        </button>
      }
    </div>
    if @current is some(lesson) { <p class="moral">{lesson.moral()}</p> }
  </section>
}
