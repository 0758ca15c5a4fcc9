// Her one routine, as several pages share it.
import json
import random { Rng }
import test_tabs { BrowserTab, becomes_true, wait }
import ./audience {
  cards, cross, gallops, happens_soon, letters, open_page, playbill, reload, star, teach,
  teach_lessons, visit_with,
}
import ./rules/helpers { rhythm_of }
import ./rules/routine { read_routine }

with test_tabs

test "what's starred, taught or forgotten in one tab is so in the other, and after a reload" {
  set_time_limit(240s)
  first = open_page()
  teach_lessons(first, 4)
  second = open_page()
  second.hide()
  first.click(star("A"))
  first.hide()
  second.show()
  teach(second, "Whip her tail")
  for tab in [first, second] { expect playbill(tab) == "A* C D E" }
  first.show()
  first.click(cross("C"))
  second.click(star("E"))
  for tab in [first, second] {
    reload(tab)
    expect playbill(tab) == "A* D E*"
  }
}

test "a crash spares a lesson that another window stars after its card has made way" {
  set_time_limit(240s)
  (first, second) = (visit_with(gallops()), open_page())
  second.click("Whip her tail")
  expect happens_soon(() => second.is_visible("Crash!"))
  expect playbill(second) == "B C D Crash!"
  first.click(star("A"))
  wait(100ms)
  expect playbill(second) == "A* C D Crash!"
  expect becomes_true(5s, () => second.is_visible("Rattling Roll"))
  for tab in [first, second] { expect playbill(tab) == "A* C D E" }
}

test "the ×s rest only on the page where one was pressed, and the stars don't rest" {
  set_time_limit(240s)
  first = open_page()
  teach_lessons(first, 4)
  second = open_page()
  for button in [cross("A"), star("B")] { first.click(button) }
  first.press_in(cross("C"), "enter")
  second.click(cross("D"))
  wait(100ms)
  for tab in [first, second] { expect playbill(tab) == "B* C" }
}

// What the cards should be, if every change builds on the one before, whichever page makes it.
data Card { id: Int, is_starred: Bool = false }
data Model { cards: List<Card>, taught: Int }

fn Model.learn(edit self) {
  if @cards.size == 4 {
    _ = @cards.remove(@cards.find_where(card => not card.is_starred) else panic("four stars"))
  }

  @taught += 1
  @cards.push(Card { id: @taught })
}

fn Model.forget(edit self, id: Int) { @cards.retain(card => card.id != id) }

fn Model.mark(edit self, id: Int, is_starred: Bool) {
  if is_starred and @cards.count(card => card.is_starred) == 3 { return }
  for edit card in @cards {
    if card.id == id { card.is_starred = is_starred }
  }
}

fn Model.playbill(self) -> Text {
  @cards.map(card => letters[card.id - 1] + if card.is_starred { "*" } else { "" }).join(" ")
}

// A third page makes a change, which neither tab is told of, as if they were frozen.
fn change_unheard(tab: BrowserTab, edit model: Model, edit rng: Rng) {
  text = tab.stored(:local, "routine") else panic("nothing was kept")
  var routine = read_routine(text) else panic("what was kept is damaged")
  place = rng.below(model.cards.size + 2)
  if place >= model.cards.size {
    routine.learn(rhythm_of([(0, 0)]), routine.next_to_go())
    model.learn()
  } else if rng.below(4) == 0 {
    routine.forget(place)
    model.forget(model.cards[place].id)
  } else {
    card = model.cards[place]
    routine.toggle_star(card.id)
    model.mark(card.id, not card.is_starred)
  }

  tab.store(:local, "routine", json.encode(routine), is_heard: false)
}

test "however three pages take turns, each change builds on the last, and both tabs show it" {
  set_time_limit(300s)
  tabs = [visit_with(gallops()), open_page()]
  for tab in tabs {
    tab.resize(390, 600)
    tab.set_frame_rate(8)
  }

  var model = Model { cards: List.filled_by(4, i => Card { id: i + 1 }), taught: 4 }
  var rng = random.new(each(1, 2))
  for _ in 0..24 {
    tab = tabs[rng.below(2)]
    is_meddled_with = rng.below(2) == 0
    if is_meddled_with { change_unheard(tab, edit model, edit rng) }
    shown = copy model.cards.get(rng.below(5))
    if shown is some(card) {
      if rng.below(4) == 0 {
        tab.click(cross(letters[card.id - 1]))
        model.forget(card.id)
      } else {
        tab.press_in(star(letters[card.id - 1]), "enter")
        model.mark(card.id, not card.is_starred)
      }
    } else {
      tab.click("Whip her tail")
      expect becomes_true(5s, () => tab.is_visible("Listen to her land…"))
      if is_meddled_with { change_unheard(tab, edit model, edit rng) }
      expect becomes_true(5s, () => tab.is_visible("She has decided that this was choreography."))
      model.learn()
    }

    wait(1s)
    for other in tabs { expect playbill(other) == model.playbill() }
  }

  reload(tabs[0])
  expect playbill(tabs[0]) == model.playbill()
}
