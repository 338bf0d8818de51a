// The screens where a teacher posts a class and edits one.
import editing { Draft }
import locale
import router
import widgets/combobox
import ../../src/class_page
import ../../src/dance_class { About, Details }
import ../../src/limits { Limits }
import ../../src/teaching
import ./layout { Field, Shell }

view NewClassScreen(repeat: Text? = none) at "/new-class" in Shell {
  live suggested = await Server.teaching.to_post(repeat)
  var draft = Draft<Details>.blank().preset((edit new) => match @suggested {
    some(details) => new.set(details)
    none => new.zone.set(locale.zone_name() else "UTC")
  })

  <title>"Post a class"</title>
  <h1>"Post a class"</h1>
  <form
    class="card class-form"
    edits={edit @draft}
    key={repeat else ""}
    on.submit={
      id = await Server.teaching.post(form)
      router.push("/classes/{id}")
    }
  >
    <ClassFields details={edit @draft}/>
    <footer>
      <button class="primary">"Post class"</button>
      <button type="button" on.click={router.push("/")}>"Cancel"</button>
    </footer>
  </form>
}

view EditClassScreen(id: Text) at "/classes/{id}/edit" in Shell {
  live saved = await Server.teaching.to_edit(id)
  live page = await Server.class_page.show(id)
  live is_week = @page.summary.course is not none
  live heading = if @is_week { "Edit one week of {@saved.title}" } else { "Edit class" }
  var draft = Draft.of(@saved)

  <title>{@heading}</title>
  <h1>{@heading}</h1>
  <form
    class="card class-form"
    edits={edit @draft}
    key={id}
    on.submit={
      await Server.teaching.update(id, form)
      router.push("/classes/{id}")
    }
  >
    if @is_week {
      <WeekFields details={edit @draft}/>
    } else {
      <ClassFields details={edit @draft}/>
    }
    <footer>
      <button class="primary">"Save"</button>
      <button type="button" on.click={router.push("/classes/{id}")}>"Cancel"</button>
    </footer>
  </form>
}

pub view ClassFields(edit details: Draft<Details>, day_label: Str = "Day") {
  <Field label="Title" value={edit @details.title} required placeholder="Lindy Hop for beginners"/>
  <Field label="Where" value={edit @details.venue} required/>
  <div class="columns">
    <Field label={day_label} type="date" value={edit @details.day} required/>
    <Field label="Starts at" type="time" value={edit @details.time} required/>
    <ZoneField zone={edit @details.zone}/>
  </div>
  <LimitFields limits={edit @details.limits}/>
  <AboutField about={edit @details.about}/>
}

// All that can be changed for one week of a course.
view WeekFields(edit details: Draft<Details>) {
  <Field label="Where" value={edit @details.venue} required/>
  <div class="columns">
    <Field label="Day" type="date" value={edit @details.day} required/>
    <Field label="Starts at" type="time" value={edit @details.time} required/>
  </div>
  <p class="muted">
    "This changes no other week. The time is by the clocks of {@details.zone.text()}."
  </p>
}

pub view LimitFields(edit limits: Draft<Limits>) {
  <div class="columns">
    <Field label="Places" type="number" value={edit @limits.size} required/>
    <Field label="Largest imbalance" type="number" value={edit @limits.max_imbalance} required/>
  </div>
  <p class="muted">
    match @limits.max_imbalance.value() {
      some(0) => "Dancers will get in two at a time, so that everyone has a partner."
      some(
        extra
      ) => "Dancers will wait if they'd put one part more than {extra} ahead of the other."
      none => "The imbalance is how many more of one part than of the other you can manage."
    }
  </p>
}

pub view AboutField(edit about: Draft<About>) {
  <div><label>"About the class" <textarea rows="3" value={edit @about}></textarea></label></div>
}

view ZoneField(edit zone: Draft<Text>) {
  live matches = Server.teaching.find_zones(@zone.text())

  <div>
    <label>
      "Time zone"
      <combobox.Combobox
        form-part={edit @zone}
        text={@zone.text()}
        options={@matches else []}
        on.input={@zone.set(value)}
        on.pick={@zone.set(value)}
      >
        view row(name) { {name} }
      </combobox.Combobox>
    </label>
  </div>
}
