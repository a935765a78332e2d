import test_tabs { css }
import ./helpers { drawn_twins, open_quietly, play_to_finish, text_of }

with test_tabs

test "a room in a link is played with its own par, and earns no listed room's stars" {
  tab = open_quietly("/?plan=N.A-...-n.a&from=home")
  expect text_of(tab, "h2") == "Homemade" and text_of(tab, "#par") == "6"
  play_to_finish(tab, "DDUDUD")
  expect text_of(tab, ".applause p") == "6 moves, right on par."
  tab.click("Choose a room")
  expect text_of(tab, "#star-total") == "0 of 72 stars"
}

test "a link to the largest room with a jack has a par that can be played" {
  tab = open_quietly("/?plan=.s.....-.......-.......-..N.A..-.......-n..j...-......a&from=home")
  expect text_of(tab, "#par") == "15"
  play_to_finish(tab, "UUULRDDDDDLDRLL")
  expect text_of(tab, ".applause p") == "15 moves, right on par."
}

test "a link that's damaged, or whose room has no finish, says so and opens a listed room" {
  tab = open_quietly("/?plan={each("", "N.A-..", "N.A-sss-n.a", "N..-..A-n.a", "NNA-...-n.a")}")
  expect tab.is_visible("That link doesn't hold a room that can be finished.")
  expect text_of(tab, "h2") == "First Steps"
}

test "a link to the largest room with a jack and no finish says so too" {
  set_time_limit(120s)
  tab = open_quietly("/?plan=ns.....-s......-.......-..N.A..-.......-...j...-......a&from=home")
  expect tab.is_visible("That link doesn't hold a room that can be finished.")
}

test "a surprise room's link opens the same room for a friend" {
  tab = open_quietly("/")
  tab.click("Rooms")
  tab.click("Surprise me")
  tab.click("Share")
  (_, query) = (tab.copied() else "").cut('?')
  friend = open_quietly("/?{query else ""}", browser: "phone")
  expect text_of(friend, "h2") == "Surprise!" and drawn_twins(friend) == drawn_twins(tab)
  expect text_of(friend, "#par") == text_of(tab, "#par")
}

test "a link can't make the page promise a mirror that its par routine doesn't declare" {
  tab = open_quietly("/?plan=N.A-...-...-n.a&from=surprise")
  expect text_of(tab, "#par") == "3" and not text_of(tab, ".tip").contains("mirror")
}

test "a finished surprise leads to another" {
  tab = open_quietly("/?plan=ssn.p-A...N-..a..-.....&from=surprise")
  play_to_finish(tab, "LULMU")
  tab.click("Another surprise")
  expect tab.count(css(".floor")) == 30 and text_of(tab, "#moves") == "0"
}
