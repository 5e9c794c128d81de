// The book lives only in this browser, so she can download a copy, restore one or start again.
import browser
import icons { Icon }
import json
import router
import uploads
import widgets/dialog
import ../desk/clock
import ../desk/desk
import ../desk/refusals
import ../desk/shelf
import ../rules/book { Book }
import ../rules/days { date_of }

pub view Backup() {
  <section class="backup">
    <h2>"Your book"</h2>
    <p class="muted">
      "It's kept in this browser and nowhere else, so download a copy now and then."
    </p>
    <div class="row">
      <button on.click={download()}><Icon name={icons.download}/>"Download a copy"</button>
      <uploads.FileButton
        accept=".json"
        multiple={false}
        on.files={if value.first() is some(file) { restore(file) }}
      >
        <Icon name={icons.upload}/>"Restore a copy"
      </uploads.FileButton>
      <button on.click={clear_guests()}>"Clear all guests"</button>
      <button on.click={load_sample()}>"Load the sample"</button>
    </div>
  </section>
}

pub view SampleNotice() {
  if not desk.book.is_sample { return }
  <aside class="sample">
    <img src="/river.svg" alt=""/>
    <p>
      <strong>"Every guest comes by boat."</strong>
      " A party on the wrong day can cost more in extra runs than it pays. Try other dates, and watch the river."
    </p>
    <p>"These guests are made up."</p>
    <button class="small" on.click={clear_guests()}>"Start my own book"</button>
  </aside>
}

pub view SetAsideNotice() {
  if not desk.is_set_aside { return }
  <p class="alert danger" role="alert">
    <span>
      "The book that's saved in this browser has guests without a bed or a seat, so it's set aside. "
      "If today isn't {date_of(clock.today)}, correct this device's date. Otherwise "
      <button class="link" on.click={download_damaged()}>"download that book"</button>
      ", and then restore a sound copy under Lodge."
    </span>
  </p>
}

pub view UnreadableNotice() {
  if not shelf.is_unreadable { return }
  <p class="alert danger" role="alert">
    <span>
      "The book that's saved in this browser is damaged, so this is an empty one. "
      <button class="link" on.click={download_damaged()}>"Download the damaged book"</button>
      " before you change anything, or restore a copy under Lodge."
    </span>
  </p>
}

// This stays until a save works, since every change until then would be lost too.
pub view UnsavedNotice() {
  if not shelf.has_failed_to_save and not shelf.has_moved_on { return }
  <p class="alert danger unsaved" role="alert">
    <span>
      if shelf.has_moved_on {
        "This tab's changes couldn't be saved, and the saved book has moved on in another tab. "
        "Nothing can change here until you reload, which drops them. To keep a record of them, "
        <button class="link" on.click={download()}>"download a copy"</button>
        " first."
      } else {
        "Your changes couldn't be saved in this browser, so "
        <button class="link" on.click={download()}>"download a copy"</button>
        " before you close or reload this page."
      }
    </span>
  </p>
}

fn download() {
  // If a save has failed, her newest work is only in this page.
  if shelf.is_unreadable and not shelf.has_failed_to_save { return download_damaged() }
  Files.download(File([json.encode(desk.kept)], "lodge-book-{date_of(clock.today)}.json"))
}

fn download_damaged() {
  Files.download(File([shelf.saved_text()], "lodge-book-damaged.json"))
}

action restore(file: File) {
  skip if running

  // Reading a Book checks it against its claims, and as_of sees that they apply from today on.
  text = (await Files.read_text(file)) else ""
  restored =
    json.try_decode<Book>(text)?.as_of(clock.today) else return refusals.unsound_copy.show()
  question = "Replace your book with this copy of {restored.terms.lodge}?"
  if await ask(question, "The copy has {restored.entries.size.with_noun("request", "requests")}.") {
    desk.attempt(:replace(:restore(restored)))
  }
}

action clear_guests() {
  skip if running

  detail = "Every request and stay goes. The prices, the boat and the cabins are kept."
  if await ask("Start with no guests?", detail) {
    desk.carry_out(:replace(:clear_guests)) catch refused { return refused.show() }
    router.push("/lodge")
  }
}

action load_sample() {
  skip if running

  if await ask("Replace your book with the sample?", "Your guests and your settings both go.") {
    desk.carry_out(:replace(:load_sample)) catch refused { return refused.show() }
    router.push("/")
  }
}

fn ask(question: Str, detail: Str) -> Bool {
  await dialog.confirm(
    question,
    detail: detail,
    accept: "Yes, replace it",
    decline: "Keep my book",
    is_destructive: true,
  )
}
