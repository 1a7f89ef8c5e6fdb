// Filling in the page's forms, and reading them back.
import test_tabs { BrowserTab, css, role }
import ./desk { Desk }
import ./inbox { address_of }

pub fn sign_in_by_form(tab: BrowserTab, login: Str, password: Str) {
  tab.type("Email", address_of(login))
  tab.type("Password", password)
  tab.click("Sign in")
}

// Returns what any form on the screen says is wrong.
pub fn problems(tab: BrowserTab) -> List<Text> { tab.texts(css(".field-error, .form-error")) }

// Has Mori fill in "Commend someone", picking the only person whom the search finds.
pub fn start_commending(desk: Desk, search: Str) -> BrowserTab {
  tab = desk.mori.open_tab("/commend")
  tab.type("Recipient", search)
  tab.click(role(:option))
  tab.type("What it's for", "A clean audit")
  tab.type("Your words to them", "Well done.")
  tab
}

// ## The form for passing points

pub fn open_form(desk: Desk) -> BrowserTab { desk.sato.open_tab("/commendations/{desk.id}") }

// Types under "Helpers", and returns what's then on offer.
pub fn offers(tab: BrowserTab, typed: Str) -> List<Text> {
  tab.type("Helpers", typed)
  tab.texts(role(:option))
}

pub fn choose_first(tab: BrowserTab, typed: Str) {
  tab.type("Helpers", typed)
  tab.press_in("Helpers", "enter")
}

// Lists each helper by a search that finds only them, and types their points.
pub fn fill_in(tab: BrowserTab, helpers: [(Str, Str)], note: Str? = none) {
  for (search, points) in helpers {
    [label] = offers(tab, search) else panic("one person should be offered")
    tab.click(role(:option))
    tab.type("Points for {label}", points)
  }

  if note is some(words) { tab.type("What they did", words) }
}

// A label is a name and a department, as in "Abe · Papers".
pub fn write_own_note(tab: BrowserTab, label: Str, note: Str) {
  tab.click("Write their own note: {label}")
  expect tab.is_focused("A note just for {label}")
  tab.type("A note just for {label}", note)
}

pub fn split(tab: BrowserTab, amount: Str) {
  tab.type("Points to split", amount)
  tab.click("Split evenly")
}

// Sends the form, and confirms.
pub fn send(tab: BrowserTab) {
  tab.click("Pass the thanks along")
  tab.click("Pass them on")
}

// Returns lines such as "Abe 10", or just the name of a helper who has no points yet.
pub fn listed(tab: BrowserTab) -> List<Text> {
  names = tab.texts(css("fieldset.helper strong"))
  List.filled_by(names.size, at => {
    points = tab.value(css("fieldset.helper:nth-of-type({at + 1}) .points input"))
    Text("{names[at]} {points}".trim())
  })
}
