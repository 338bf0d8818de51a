// The screens where a teacher posts a course and edits one.
import editing { Draft }
import locale
import router
import ../../src/course_teaching { Plan }
import ./class_forms { AboutField, ClassFields, LimitFields }
import ./layout { Field, Shell }

view NewCourseScreen(repeat: Text? = none) at "/new-course" in Shell {
  live suggested = await Server.course_teaching.to_post(repeat)
  var draft = Draft<Plan>.blank().preset((edit new) => match @suggested {
    some(plan) => new.set(plan)
    none => new.first_week.zone.set(locale.zone_name() else "UTC")
  })

  <title>"Post a course"</title>
  <h1>"Post a course"</h1>
  <form
    class="card class-form"
    edits={edit @draft}
    key={repeat else ""}
    on.submit={
      id = await Server.course_teaching.post(form)
      router.push("/courses/{id}")
    }
  >
    <Field label="Number of weeks" type="number" value={edit @draft.week_count} required/>
    <p class="muted">"They're seven days apart, and dancers sign up once for them all."</p>
    <ClassFields details={edit @draft.first_week} day_label="First day"/>
    <footer>
      <button class="primary">"Post course"</button>
      <button type="button" on.click={router.push("/")}>"Cancel"</button>
    </footer>
  </form>
}

view EditCourseScreen(id: Text) at "/courses/{id}/edit" in Shell {
  live saved = await Server.course_teaching.to_edit(id)
  var draft = Draft.of(@saved)

  <title>"Edit course"</title>
  <h1>"Edit course"</h1>
  <form
    class="card class-form"
    edits={edit @draft}
    key={id}
    on.submit={
      await Server.course_teaching.update(id, form)
      router.push("/courses/{id}")
    }
  >
    <p class="muted">
      "What you change here changes in every open week. To move just one week, edit it from its own page."
    </p>
    <Field label="Title" value={edit @draft.title} required/>
    <Field label="Where" value={edit @draft.venue} required/>
    <Field label="Starts at" type="time" value={edit @draft.time} required/>
    <LimitFields limits={edit @draft.limits}/>
    <AboutField about={edit @draft.about}/>
    <footer>
      <button class="primary">"Save"</button>
      <button type="button" on.click={router.push("/courses/{id}")}>"Cancel"</button>
    </footer>
  </form>
}
