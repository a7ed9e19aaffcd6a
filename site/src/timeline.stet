// A request's history and comments.
import icons { Icon }
import widgets/relative_time { RelativeTime }
import ../../share/days { in_days }
import ../../share/direction { isolated, quoted }
import ../../src/history { Line }
import ../../src/records { Happening }
import ./parts { describe_position }

pub view Timeline(lines: List<Line>) {
  <ol class="timeline">
    for line in lines {
      <Item line={line}>
        view says() { <span class="sentence">{sentence(line, "this")}</span> }
        if line.what is :commented(text) | :closed(text) | :abandoned(text) {
          <blockquote class="prose">{text}</blockquote>
        }
      </Item>
    }
  </ol>
}

// Lines from several requests, each of which links to its own.
pub view Feed(lines: List<Line>) {
  <ol class="timeline">
    for line in lines {
      <Item line={line}>
        view says() {
          <a class="sentence" href="/requests/{line.request_id}">
            {sentence(line, quoted(line.title))}
          </a>
        }
      </Item>
    }
  </ol>
}

view Item(line: Line, says: view(), children: view()) {
  <li class="color-{line.department?.color else 0}">
    <span class="dot"><HappeningIcon what={line.what}/></span>
    <div>
      <p>
        says()
        // Someone can spell their name to look like another's, but can't choose this. A head's
        // department is in the sentence.
        if line.role is some(role) and line.department is none and line.what is not :backed {
          <span class="badge">{describe_position(role, none)}</span>
        }
        <small class="muted"><RelativeTime at={line.at} is_past={true}/></small>
      </p>
      children()
    </div>
  </li>
}

// `it` is what to call the request.
fn sentence(line: Line, it: Str) -> Text {
  author = isolated(line.author)
  who = line.department.map(department => "{author} ({isolated(department.name)})") else author
  other = line.other_request.map(link => quoted(link.title)) else ""
  match line.what {
    :posted => "{who} posted {it}"
    :reworded => "{who} reworded {it}"
    :priced(days) => "{who} priced {it} at {in_days(days)}"
    :pledged(days) => "{who} pledged {in_days(days)} to {it}"
    :withdrew(days) => "{who} withdrew {in_days(days)} from {it}"
    :backed => "With that, {it} was fully backed"
    :started => "{who} started building {it}"
    :put_back => "{who} put {it} back in the queue"
    :shipped => "{who} shipped {it}"
    :closed(_) => "{who} closed {it}"
    :abandoned(_) => "{who} abandoned {it}"
    :reopened => "{who} reopened {it}"
    :commented(_) => "{who} commented on {it}"
    :merged_into(_) => "{who} merged {it} into {other}"
    :merged_from(_) => "{who} merged {other} into {it}"
    :moved_to(_, days) => "{who} moved {in_days(days)} from {it} to {other}"
    :moved_from(_, days) => "{who} moved {in_days(days)} from {other} to {it}"
  }
}

view HappeningIcon(what: Happening) {
  match what {
    :posted => <Icon name={icons.lightbulb}/>
    :reworded => <Icon name={icons.pencil}/>
    :priced(_) => <Icon name={icons.tag}/>
    :pledged(_) => <Icon name={icons.plus}/>
    :withdrew(_) => <Icon name={icons.minus}/>
    :backed => <Icon name={icons.party_popper}/>
    :started => <Icon name={icons.hammer}/>
    :put_back => <Icon name={icons.undo_2}/>
    :shipped => <Icon name={icons.check}/>
    :closed(_) => <Icon name={icons.archive}/>
    :abandoned(_) => <Icon name={icons.ban}/>
    :reopened => <Icon name={icons.rotate_ccw}/>
    :commented(_) => <Icon name={icons.message_square}/>
    :merged_into(_) | :merged_from(_) => <Icon name={icons.merge}/>
    :moved_to(_, _) | :moved_from(_, _) => <Icon name={icons.arrow_right}/>
  }
}

pub view CommentForm(request_id: Text) {
  <form
    on.submit={
      await Server.history.comment(request_id, form)
      form.reset()
    }
  >
    <div>
      <textarea
        name="text"
        aria-label="Your comment"
        placeholder="Ask a question, or say how you'd use this."
        required
      ></textarea>
    </div>
    <button>"Add comment"</button>
  </form>
}
