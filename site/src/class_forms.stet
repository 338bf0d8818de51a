// The screens where a teacher posts a class and edits one.
import editing { Draft }
import locale
import router
import widgets/combobox
import ../../src/class_page
import ../../src/dance_class { Details }
import ../../src/teaching
import ./layout { Field, Shell }

view NewClassScreen() at "/new-class" in Shell { <NewClassForm like={none}/> }

view RepeatClassScreen(id: Text) at "/classes/{id}/repeat" in Shell {
  live page = await Server.class_page.show(id)

  <NewClassForm like={@page.summary.details}/>
}

// A class that's `like` another starts out as its copy, a week later.
view NewClassForm(like: Details?) {
  var draft = Draft<Details>.blank().preset((edit new) => match like {
    some(earlier) => new.set(Details { ..earlier, day: earlier.day.plus_days(7) else earlier.day })
    none => new.zone.set(locale.zone_name() else "UTC")
  })

  <title>"Post a class"</title>
  <h1>"Post a class"</h1>
  <form
    class="card class-form"
    edits={edit @draft}
    key={1}
    on.submit={
      id = await Server.teaching.post(form)
      router.push("/classes/{id}")
    }
  >
    <ClassFields details={edit @draft}/>
    <footer>
      <button class="primary">"Post class"</button>
      <button type="button" on.click={router.push("/")}>"Cancel"</button>
    </footer>
  </form>
}

view EditClassScreen(id: Text) at "/classes/{id}/edit" in Shell {
  live page = await Server.class_page.show(id)
  var draft = Draft.of(@page.summary.details)

  <title>"Edit class"</title>
  <h1>"Edit class"</h1>
  <form
    class="card class-form"
    edits={edit @draft}
    key={id}
    on.submit={
      await Server.teaching.update(id, form)
      router.push("/classes/{id}")
    }
  >
    <ClassFields details={edit @draft}/>
    <footer>
      <button class="primary">"Save"</button>
      <button type="button" on.click={router.push("/classes/{id}")}>"Cancel"</button>
    </footer>
  </form>
}

view ClassFields(edit details: Draft<Details>) {
  <Field label="Title" value={edit @details.title} required placeholder="Lindy Hop for beginners"/>
  <Field label="Where" value={edit @details.venue} required/>
  <div class="columns">
    <Field label="Day" type="date" value={edit @details.day} required/>
    <Field label="Starts at" type="time" value={edit @details.time} required/>
    <ZoneField zone={edit @details.zone}/>
  </div>
  <div class="columns">
    <Field label="Places" type="number" value={edit @details.limits.size} required/>
    <Field
      label="Largest imbalance"
      type="number"
      value={edit @details.limits.max_imbalance}
      required
    />
  </div>
  <p class="muted">
    match @details.limits.max_imbalance.value() {
      some(0) => "Dancers will get in two at a time, so that everyone has a partner."
      some(
        extra
      ) => "Dancers will wait if they'd put one part more than {extra} ahead of the other."
      none => "The imbalance is how many more of one part than of the other you can manage."
    }
  </p>
  <div>
    <label>"About the class" <textarea rows="3" value={edit @details.about}></textarea></label>
  </div>
}

view ZoneField(edit zone: Draft<Text>) {
  live matches = Server.teaching.find_zones(@zone.text())

  <div>
    <label>
      "Time zone"
      <combobox.Combobox
        form-part={edit @zone}
        text={@zone.text()}
        options={@matches else []}
        on.input={@zone.set(value)}
        on.pick={@zone.set(value)}
      >
        view row(name) { {name} }
      </combobox.Combobox>
    </label>
  </div>
}
