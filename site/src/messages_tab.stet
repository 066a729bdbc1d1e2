// The builders' messages, among the record of who changed what.
import avatar { Avatar }
import icons { Icon }
import widgets/relative_time { RelativeTime }
import ../../src/history { Entry, AuthorRole }

pub view MessagesTab(id: Text) {
  var before: Text? = none
  live loaded = Server.history.list(id, @before)

  <div class="card stack messages">
    <form
      on.submit={
        await Server.history.post(id, form)
        form.reset()
        @before = none
      }
    >
      <label>
        "Message everyone in this hire"
        <textarea name="message" placeholder="Could anyone swap me a Thursday?" required></textarea>
      </label>
      <div><button>"Post"</button></div>
    </form>
    if @loaded is some(page) {
      <ol class="history">
        for entry in page.entries { <EntryRow entry={entry}/> }
      </ol>
      <nav class="row" aria-label="History">
        if @before is not none { <button on.click={@before = none}>"Newest"</button> }
        if page.next is some(next) {
          <button class="end" on.click={@before = next}>"Older"</button>
        }
      </nav>
    }
  </div>
}

view EntryRow(entry: Entry) {
  <li
    class.message={entry.is_message}
    class.from-organiser={entry.is_message and entry.author_role is :organiser}
  >
    if entry.is_message {
      <Avatar name={entry.author}/>
      <div class="entry">
        // This has the first line to itself, so that no name or words can stand in its place.
        <Mark role={entry.author_role}/>
        <b>{entry.author}</b>
        <p class="typed">{entry.text}</p>
      </div>
    } else {
      <p class="entry">
        "{entry.author} {entry.text}"
        if entry.cleared_agreement {
          <span class="warning">" That cleared everyone's agreement."</span>
        }
      </p>
    }
    <RelativeTime at={entry.at} is_past={true}/>
  </li>
}

view Mark(role: AuthorRole) {
  match role {
    :organiser => <span class="badge"><Icon name={icons.badge_check}/>"Organiser"</span>
    :builder => <span class="badge">"Builder"</span>
    :gone => <span class="badge warning">"No longer in this hire"</span>
  }
}
