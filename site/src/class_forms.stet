// The screens where a teacher posts a class and edits one.
import editing { Draft }
import locale
import router
import widgets/combobox
import ../../src/dance_class { Details }
import ../../src/teaching
import ./layout { Field, Shell }

view NewClassScreen(repeat: Text? = none) at "/new-class" in Shell {
  live suggested = await Server.teaching.to_post(repeat)
  var draft = Draft<Details>.blank().preset((edit new) => match @suggested {
    some(details) => new.set(details)
    none => new.zone.set(locale.zone_name() else "UTC")
  })

  <title>"Post a class"</title>
  <h1>"Post a class"</h1>
  <form
    class="card class-form"
    edits={edit @draft}
    key={repeat else ""}
    on.submit={
      id = await Server.teaching.post(form)
      router.push("/classes/{id}")
    }
  >
    <ClassFields details={edit @draft}/>
    <footer>
      <button class="primary">"Post class"</button>
      <button type="button" on.click={router.push("/")}>"Cancel"</button>
    </footer>
  </form>
}

view EditClassScreen(id: Text) at "/classes/{id}/edit" in Shell {
  live saved = await Server.teaching.to_edit(id)
  var draft = Draft.of(@saved)

  <title>"Edit class"</title>
  <h1>"Edit class"</h1>
  <form
    class="card class-form"
    edits={edit @draft}
    key={id}
    on.submit={
      await Server.teaching.update(id, form)
      router.push("/classes/{id}")
    }
  >
    <ClassFields details={edit @draft}/>
    <footer>
      <button class="primary">"Save"</button>
      <button type="button" on.click={router.push("/classes/{id}")}>"Cancel"</button>
    </footer>
  </form>
}

view ClassFields(edit details: Draft<Details>) {
  <Field label="Title" value={edit @details.title} required placeholder="Lindy Hop for beginners"/>
  <Field label="Where" value={edit @details.venue} required/>
  <div class="columns">
    <Field label="Day" type="date" value={edit @details.day} required/>
    <Field label="Starts at" type="time" value={edit @details.time} required/>
    <ZoneField zone={edit @details.zone}/>
  </div>
  <div class="columns">
    <Field label="Places" type="number" value={edit @details.limits.size} required/>
    <Field
      label="Largest imbalance"
      type="number"
      value={edit @details.limits.max_imbalance}
      required
    />
  </div>
  <p class="muted">
    match @details.limits.max_imbalance.value() {
      some(0) => "Dancers will get in two at a time, so that everyone has a partner."
      some(
        extra
      ) => "Dancers will wait if they'd put one part more than {extra} ahead of the other."
      none => "The imbalance is how many more of one part than of the other you can manage."
    }
  </p>
  <div>
    <label>"About the class" <textarea rows="3" value={edit @details.about}></textarea></label>
  </div>
}

view ZoneField(edit zone: Draft<Text>) {
  live matches = Server.teaching.find_zones(@zone.text())

  <div>
    <label>
      "Time zone"
      <combobox.Combobox
        form-part={edit @zone}
        text={@zone.text()}
        options={@matches else []}
        on.input={@zone.set(value)}
        on.pick={@zone.set(value)}
      >
        view row(name) { {name} }
      </combobox.Combobox>
    </label>
  </div>
}
