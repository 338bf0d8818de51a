// What has happened to the user's sign-ups and classes.
import icons { Icon }
import widgets/relative_time { RelativeTime }
import ../../share/news { News }
import ../../src/updates { Topic }
import ./layout { Shell }

view UpdatesScreen() at "/updates" in Shell {
  live listed = await Server.updates.list()

  <title>"Updates"</title>
  <header>
    <h1>"Updates"</h1>
    if @listed.first() is some(newest) and newest.is_new {
      <button on.click={await Server.updates.mark_read(newest.id)}>"Mark all as read"</button>
    }
  </header>
  if @listed.is_empty() {
    <p class="empty">
      "You'll hear here if you get in, your part changes, or a class is moved or canceled."
    </p>
  } else {
    <ul class="card updates">
      for row in @listed {
        <li class.new={row.is_new}>
          <NewsIcon news={row.report.first_news()}/>
          <div>
            for sentence in row.report.sentences(row.title) {
              <a href={link_to(row.topic)}>{sentence}</a>
            }
            <small class="muted"><RelativeTime at={row.at} is_past={true}/></small>
          </div>
          if row.is_new { <span class="badge primary">"New"</span> }
        </li>
      }
    </ul>
  }
}

fn link_to(topic: Topic) -> Href {
  match topic {
    :class(id) => "/classes/{id}"
    :course(id) => "/courses/{id}"
  }
}

view NewsIcon(news: News) {
  match news {
    :admitted(_) => <Icon name={icons.party_popper} class="success"/>
    :part_changed(_) => <Icon name={icons.arrow_left_right}/>
    :moved => <Icon name={icons.calendar_clock} class="warning"/>
    :removed | :canceled => <Icon name={icons.circle_x} class="danger"/>
  }
}
