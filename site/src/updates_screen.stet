// What has happened to the user's sign-ups and classes.
import icons { Icon }
import widgets/relative_time { RelativeTime }
import ../../share/news { News, sentences }
import ../../src/updates
import ./layout { Shell }

view UpdatesScreen() at "/updates" in Shell {
  live listed = await Server.updates.list()

  <title>"Updates"</title>
  <header>
    <h1>"Updates"</h1>
    if @listed.first() is some(newest) and newest.is_new {
      <button on.click={await Server.updates.mark_read(newest.id)}>"Mark all as read"</button>
    }
  </header>
  if @listed.is_empty() {
    <p class="empty">
      "You'll hear here if you get in, your part changes, or a class is moved or canceled."
    </p>
  } else {
    <ul class="card updates">
      for row in @listed {
        <li class.new={row.is_new}>
          <NewsIcon news={row.news}/>
          <div>
            if row.course is some(course) {
              for sentence in sentences(row.title, course.weeks) {
                <a href="/courses/{course.id}">{sentence}</a>
              }
            } else {
              <a href="/classes/{row.class_id}">
                {row.dated?.sentence(row.title) else row.news.sentence(row.title)}
              </a>
            }
            <small class="muted"><RelativeTime at={row.at} is_past={true}/></small>
          </div>
          if row.is_new { <span class="badge primary">"New"</span> }
        </li>
      }
    </ul>
  }
}

view NewsIcon(news: News) {
  match news {
    :admitted(_) => <Icon name={icons.party_popper} class="success"/>
    :part_changed(_) => <Icon name={icons.arrow_left_right}/>
    :moved => <Icon name={icons.calendar_clock} class="warning"/>
    :removed | :canceled => <Icon name={icons.circle_x} class="danger"/>
  }
}
