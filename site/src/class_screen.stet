// One class: what it is, where the dancer stands, who is in and who is waiting.
import ../../src/class_page
import ./class_facts { ClassFacts, DayTile }
import ./floor { Floor, WaitingList }
import ./layout { Shell }
import ./your_place { YourPlace }

view ClassScreen(id: Text) at "/classes/{id}" in Shell {
  live page = await Server.class_page.show(id)
  live summary = @page.summary
  live details = @summary.details

  <title>{@details.title}</title>
  <header>
    <DayTile day={@details.day}/>
    <div class="words">
      <h1>{@details.title}</h1>
      <ClassFacts summary={@summary}/>
    </div>
  </header>
  if not @details.about.is_blank() { <p class="about">{@details.about}</p> }
  if @summary.status is :started {
    <p class="alert">"This class has started, so its list is closed."</p>
  }
  if @summary.status is :open and not @summary.is_teaching { <YourPlace page={@page}/> }
  <div class="lists">
    <Floor entries={@page.entries} limits={@details.limits}/>
    <WaitingList entries={@page.entries} is_open={@summary.status is :open}/>
  </div>
}
