import test_tabs { BrowserTab, css, open_blank_tab, open_tab, wait }
import ./visits { leave_the_sample_until, letter_to, open_at, written_to }

with test_tabs

// Tries to save one changed field, and then puts it back.
fn advice_on(tab: BrowserTab, field: Str, typed: Str) -> Text {
  tab.type(field, typed)
  tab.click("Save")
  advice = tab.texts(css("form .alert")).join("")
  tab.click("Discard changes")
  advice
}

test "new prices change the queue's sums, but not what a guest was quoted" {
  tab = open_tab("/lodge")
  tab.type("A night, per guest", "200")
  tab.type("Cost of one run", "100")
  tab.type("Currency", "Brazilian reais")
  tab.click("Save")
  expect tab.is_disabled("Save")
  tab.click("Requests 5")
  expect tab.texts(css(".outcome strong")) == ["You'd keep R$800"]
  tab.visit("/requests/9")
  expect tab.has_text(css(".letter"), "come to $1,100.")
  tab.click("They said yes")
  expect tab.is_visible("14–19 Mar in Arara, for $1,100.")
  expect tab.has_text(css(".letter"), "come to $1,100.")
}

test "prices in two currencies are never added together" {
  tab = open_tab("/lodge")
  tab.type("A night, per guest", "600")
  tab.type("Cost of one run", "1000")
  tab.type("Currency", "Brazilian reais")
  tab.click("Save")
  tab.visit("/requests/11")
  tab.click("Accept")
  tab.visit("/calendar")
  expect tab.texts(css(".stats dd:first-of-type"))[1..]
    == ["R$7,200 and $10,450", "R$9,000", "−R$1,800 and $10,450"]
  expect tab.texts(css("tbody tr", showing: "Camila"))[0].ends_with(" R$7,200")
  expect tab.texts(css("tbody tr", showing: "Okafor"))[0].ends_with(" $880")
}

test "settings that would break a rule are refused, with the reason" {
  tab = open_tab("/lodge")
  before = tab.stored(:local, "book")
  expect advice_on(tab, "Reaches the lodge", "18:01")
    == "The boat would reach the lodge after dark."
  expect advice_on(tab, "First light", "07:30")
    == "The boat would leave the lodge before first light."
  expect advice_on(tab, "Leaves town", "10:30")
    == "The boat can't leave town before it has got there."
  expect advice_on(tab, "Reaches town", "06:30") == "The run down has to end after it starts."
  expect advice_on(tab, "Seats for guests", "6")
    == "The boat up on Wed 10 Mar already has 7 seats taken."
  expect advice_on(tab, "Beds in cabin 5", "4")
    == "Jonas Weber needs 5 beds in Samaúma until Sun 14 Mar."
  expect advice_on(tab, "Name of cabin 2", "arara") == "Two cabins are called arara."
  expect advice_on(tab, "Days to answer", "")
    == "The number of days to answer has to be from 1 to 30."
  tab.click("Remove cabin 3")
  expect advice_on(tab, "Town", "Manaus") == "June Hartley needs 3 beds in Jaçanã until Wed 10 Mar."
  expect tab.stored(:local, "book") == before
}

test "a cabin can't shrink under tonight's guests, or the boat under today's passengers" {
  tab = open_at(13, 9h, "/lodge")
  expect advice_on(tab, "Beds in cabin 5", "4")
    == "Jonas Weber needs 5 beds in Samaúma until Sun 14 Mar."

  wait(24h)
  expect advice_on(tab, "Seats for guests", "6")
    == "The boat down on Sun 14 Mar already has 7 seats taken."
  tab.type("Beds in cabin 5", "4")
  tab.click("Save")
  expect tab.is_disabled("Save")

  wait(24h)
  tab.type("Seats for guests", "6")
  tab.click("Save")
  tab.reload()
  expect (tab.value("Beds in cabin 5"), tab.value("Seats for guests")) == ("4", "6")
}

test "a new cabin can be given to the next party" {
  tab = open_tab("/lodge")
  tab.click("Add a cabin")
  tab.type("Name of cabin 6", "Onça")
  tab.click("Save")
  tab.click("Requests 5")
  expect tab.texts(css(".free-cabins [aria-pressed=true]")) == ["Onça 2 beds"]
}

test "a new cabin doesn't take over the past stays of one that was removed" {
  tab = open_at(14, 9h, "/lodge")
  tab.click("Remove cabin 5")
  tab.click("Save")
  tab.click("Add a cabin")
  tab.type("Name of cabin 5", "Onça")
  tab.click("Save")
  expect tab.is_disabled("Save")
  tab.visit("/requests/6")
  expect tab.is_visible("10–14 Mar in a former cabin, for $2,200.")
}

test "new hours mean a new reply to everyone who has yet to ride that run" {
  tab = open_tab("/lodge")
  tab.type("Leaves town", "12:30")
  tab.click("Save")
  tab.click("Replies 7")
  expect tab.count(css(".letter"), showing: "leaves Tefé at 12:30") == 7
}

test "the letters give the hours that she has just saved" {
  tab = open_tab("/lodge")
  tab.type("Leaves the lodge", "06:30")
  tab.type("Reaches town", "10:15")
  tab.type("Leaves town", "12:45")
  tab.type("Reaches the lodge", "17:30")
  tab.click("Save")
  tab.visit("/requests/6")
  for line in [
    "10 March: the boat leaves Tefé at 12:45, and reaches the lodge at 17:30.",
    "14 March: the boat leaves the lodge at 06:30, and reaches Tefé at 10:15.",
  ] {
    expect tab.has_text(css(".letter"), line)
  }

  tab.visit("/requests/2")
  expect tab.has_text(
    css(".letter"),
    "3 de março: o barco sai da pousada às 06:30 e chega a Tefé às 10:15.",
  )
}

test "a new town means a new reply to everyone who has yet to ride" {
  tab = open_tab("/lodge")
  tab.type("Town", "Manaus")
  tab.click("Save")
  tab.visit("/replies")
  expect tab.count(css(".letter"), showing: "Manaus") == 9
}

// On Wednesday 3 March the boat goes down from 07:00 to 11:00, and up from 12:00 to 17:00.
test "new hours can't have the boat leave town while it's still on its way there" {
  tab = open_at(3, 9h, "/lodge")
  tab.type("Reaches town", "09:30")
  expect advice_on(tab, "Leaves town", "10:00")
    == "Today's run down is at 07:00–11:00, and it's too late to move it to those hours. Save them once the old hours and the new are both over."
}

test "today's run can't be moved to a time that has passed, by the owner's own clock" {
  leave_the_sample_until(3, 15h + 45m)
  tab = open_blank_tab()
  tab.set_time_zone("America/Manaus")  // It's 11:45 there.
  tab.visit("/lodge")
  expect advice_on(tab, "Leaves town", "11:45").starts_with("Today's run up is at 12:00–17:00,")
  tab.type("Leaves town", "11:46")
  tab.click("Save")
  tab.click("Boat")
  expect tab.texts(css("tbody tr"))[1].starts_with("Wed 3 Mar Up to the lodge 11:46–17:00")
}

test "a form that's out of date doesn't erase the settings that another tab has saved" {
  tab = open_tab("/lodge")
  newer = (tab.stored(:local, "book") else "").replace(`"seats":8`, `"seats":7`)
  tab.type("Cost of one run", "300")
  tab.store(:local, "book", newer, is_heard: false)
  tab.click("Save")
  expect tab.stored(:local, "book") == newer
}

test "settings that are being typed outlast another tab's, and only replace them on a second Save" {
  (first, second) = (open_tab("/lodge"), open_tab("/lodge"))
  first.type("Town", "Manaus")
  second.type("Seats for guests", "12")
  second.click("Save")
  expect first.value("Town") == "Manaus"
  first.click("Save")
  expect first.has_text(css("form .alert"), "This has changed since you began")
  expect second.value("Town") == "Tefé"
  first.click("Save")
  expect (second.value("Town"), second.value("Seats for guests")) == ("Manaus", "8")
  expect first.is_disabled("Save") and second.is_disabled("Save")
}

test "the settings are only said to be saved if they were" {
  tab = open_tab("/lodge")
  is_full = each(false, true)
  tab.set_storage_full(is_full)
  for seats in ["12", "14"] {
    tab.type("Seats for guests", seats)
    tab.click("Save")
    expect tab.is_visible("The settings are saved.") == not is_full
    expect tab.has_text(css("body"), "couldn't be saved") == is_full
    wait(10s)
  }
}

fn save_new(tab: BrowserTab, field: Str, value: Str) {
  tab.click("Lodge")
  tab.type(field, value)
  tab.click("Save")
}

// The sample's parties that have places, by when they ride.
const down_on_3_march: List<Text> = ["Maja Lindqvist", "Rui Ferreira"]

const down_after_3_march: List<Text> = [
  "Ada Okafor", "June Hartley", "Yuki Tanaka", "Jonas Weber", "Giulia Rossi", "Grace Whitfield",
  "Luc Dubois",
]

test "new hours in the evening don't write to those who went home that morning" {
  tab = open_at(3, 18h, "/")
  save_new(tab, "Leaves the lodge", "08:00")
  expect written_to(tab) == down_after_3_march
  (ada, luc) = (letter_to(tab, "Ada"), letter_to(tab, "Luc"))
  expect ada.starts_with("Dear Ada Okafor, The boat's details have changed.")
  expect ada.contains("7 March: the boat leaves the lodge at 08:00") and not ada.contains("3 March")
  expect luc.starts_with("Dear Luc Dubois, Thank you for asking") and not luc.contains("changed")
  expect luc.contains("19 March: the boat leaves the lodge at 08:00")
  tab.click("Undo")
  expect written_to(tab) == ["Luc Dubois"]
}

test "the same hours at dawn do write to them, and a letter drops a run as it leaves" {
  tab = open_at(3, 6h + 30m, "/")
  save_new(tab, "Leaves the lodge", "08:00")
  expect written_to(tab) == down_on_3_march + down_after_3_march
  expect letter_to(tab, "Maja").contains("3 March: the boat leaves the lodge at 08:00")
  wait(5h + 29m)
  expect letter_to(tab, "Ada").contains("3 March: the boat leaves Tefé at 12:00")
  wait(1m)
  expect not letter_to(tab, "Ada").contains("3 March")
}

test "a new hour for the run up doesn't write to those who have come up" {
  tab = open_at(5, 9h, "/")
  save_new(tab, "Leaves town", "11:00")
  expect written_to(tab) == ["Yuki Tanaka", "Jonas Weber", "Giulia Rossi", "Grace Whitfield"]
  new_hour = "14 March: the boat leaves Tefé at 11:00"
  first = letter_to(tab, "Grace")
  expect first.starts_with("Dear Grace Whitfield, The boat's details have changed.")
  expect first.contains(new_hour)

  for button in ["Grace Whitfield", "Change stay", "+ Night", "Confirm change"] {
    tab.click(button)
  }

  second = letter_to(tab, "Grace")
  expect second.starts_with(
    "Dear Grace Whitfield, Your stay has changed, and is now from 14 March to 20 March 2027."
  )
  expect second.contains(new_hour)
}

test "a later change of stay doesn't give the new hour for a run up that was made at the old one" {
  tab = open_at(5, 9h, "/")
  save_new(tab, "Leaves town", "11:00")
  tab.visit("/requests/3")
  for button in ["Change stay", "+ Night", "Confirm change"] { tab.click(button) }
  letter = letter_to(tab, "Ada")
  expect letter.contains("Your stay has changed") and not letter.contains("leaves Tefé")
  expect letter.contains("8 March: the boat leaves the lodge at 07:00")
}

test "a new town's letters are in the guest's language, and an offer's has its last day" {
  tab = open_tab("/requests/9")
  tab.click("Mark as sent")
  save_new(tab, "Town", "Alvarães")
  expect written_to(tab) == down_on_3_march + down_after_3_march
  (rui, luc) = (letter_to(tab, "Rui"), letter_to(tab, "Luc"))
  expect rui.starts_with("Olá, Rui Ferreira! Os detalhes do barco mudaram.")
  expect rui.contains("3 de março: o barco sai da pousada às 07:00 e chega a Alvarães às 11:00.")
  expect not rui.contains("fevereiro")
  expect luc.starts_with("Dear Luc Dubois, The boat's details have changed.")
  expect luc.contains("until the end of 3 March.")
}

test "a Redo of new hours doesn't write to those who have gone home since" {
  set_time_limit(120s)
  tab = open_at(3, 6h + 30m, "/")
  save_new(tab, "Leaves the lodge", "08:00")
  for button in ["Requests 5", "Decline", "Undo", "Undo"] { tab.click(button) }
  wait(11h + 30m)
  tab.click("Redo")
  expect written_to(tab) == down_after_3_march
  tab.click("Redo")
  expect written_to(tab) == down_after_3_march + ["Nora Bell"]
  tab.visit("/requests/1")
  expect tab.is_visible("Sent") and not tab.has_text(css(".letter"), "08:00")
}

test "a late Redo of new hours leaves an earlier letter about the boat as it was, sent or not" {
  set_time_limit(120s)
  first = open_tab("/")
  save_new(first, "Town", "Alvarães")
  first.visit("/requests/1")
  first.click("Mark as sent")
  first.close()

  tab = open_at(3, 6h + 30m, "/")
  save_new(tab, "Leaves the lodge", "08:00")
  tab.click("Undo")
  wait(11h + 30m)
  tab.click("Redo")
  expect written_to(tab) == ["Rui Ferreira"] + down_after_3_march
  expect letter_to(tab, "Rui")
    == "Olá, Rui Ferreira!"
      + " Os detalhes do barco mudaram. Por favor, considere esta mensagem no lugar da anterior."
      + " Uma cabana privativa e o barco de ida e volta, para 4 pessoas e 4 noites, ficam em $ 1 760."
      + " Um abraço aqui do rio, Três Botos Lodge"

  tab.visit("/requests/1")
  expect tab.is_visible("Sent")
  expect tab.texts(css(".letter")).join("")
    == "Dear Maja Lindqvist,"
      + " The boat's details have changed. Please go by this letter, in place of our last."
      + " A cabin of your own and the boat both ways, for 2 guests and 4 nights, come to $880."
      + " Warm wishes from the river, Três Botos Lodge"
}

test "sending a letter doesn't tick off new hours or a new town that it didn't have" {
  tab = open_tab("/replies")
  (was, other) =
    each((`"start":720`, `"start":750`), (`"start":420`, `"start":450`), ("Tefé", "Manaus"))
  newer = (tab.stored(:local, "book") else "").replace(was, other)
  tab.store(:local, "book", newer, is_heard: false)
  tab.click("Mark as sent")
  expect tab.stored(:local, "book") == newer and written_to(tab) == ["Luc Dubois"]
}
