// The replies to send. The page can't send mail, so she copies each one or opens it in her mail
// app.
import icons { Icon }
import widgets/toasts
import ../desk/clock
import ../desk/desk
import ../letters/letter { Letter, reply_to }
import ../rules/request { Card }

pub view Replies() {
  // A letter with the boat's new details drops a run on the minute that it leaves.
  task follow_the_time { await clock.follow_the_time() }

  <main class="flow replies">
    <hgroup>
      <h1>"Replies to send"</h1>
      <p>
        "Each verdict or change writes its own. Send it from your mail or your phone, and tick it off."
      </p>
    </hgroup>
    if desk.unsent_replies.is_empty() {
      <div class="empty">
        <Icon name={icons.mail_check}/><p>"Everyone with a verdict has been told."</p>
      </div>
    }
    for id in desk.unsent_replies {
      card = desk.book.card(id) else continue
      <Reply card={card}/>
    }
  </main>
}

pub view Reply(card: Card) {
  reply = reply_to(desk.book, card.who.id, clock.today, clock.now) else return
  (party, gist) = (card.entry.request.party, card.entry.gist(desk.book.schedule()))

  <article class="reply">
    <header>
      <h2>
        "To " <a href="/requests/{card.who.id}">{party.name}</a> " " <small>{party.email}</small>
      </h2>
      <button class="small" on.click={copy_to_clipboard(reply)}>
        <Icon name={icons.copy_icon}/>"Copy"
      </button>
      if not party.email.is_empty() {
        <a
          class="button small"
          href="mailto:{party.email}?subject={reply.subject}&body={reply.body}"
        >
          <Icon name={icons.send}/>
          "Open in mail"
        </a>
      }
      if card.entry.letter.is_sent {
        <span class="badge success">"Sent"</span>
      } else {
        <button class="primary small" on.click={desk.attempt(:mark_sent(card.who, gist))}>
          "Mark as sent"
        </button>
      }
    </header>
    <p class="letter" lang={party.language.code}>{reply.body}</p>
  </article>
}

action copy_to_clipboard(reply: Letter) {
  skip if running

  if await Clipboard.write(reply.body) {
    toasts.show("The reply is copied.", kind: :success)
  } else {
    toasts.show("This browser wouldn't copy it. Select the text instead.", kind: :error)
  }
}
