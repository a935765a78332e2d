import test_tabs { css }
import ./helpers { come_back_after_grand_finale, open_quietly, play, play_to_finish, text_of }

with test_tabs

test "the encore follows Grand Finale" {
  tab = open_quietly("/")
  come_back_after_grand_finale(tab)
  expect text_of(tab, ".heading hgroup > *") == "Encore · Room 19 | Seeing Double"
  tab.click("Rooms")
  expect text_of(tab, "#star-total") == "54 of 72 stars"
  expect text_of(tab, "dialog h3") == "Warm-up | New mirrors | Showtime | Encore"
  tab.click(css("#door-grand-finale"))
  play_to_finish(tab, "DDLLMDLDDLMLDLMULUUMRU")
  tab.click("Next room")
  expect text_of(tab, "h2") == "Seeing Double"
  play(tab, "RDDDL")
  tab.click("Rooms")
  expect text_of(tab, "#star-total") == "57 of 72 stars"
}

test "each room of the encore can be finished on par" {
  (id, heading, moves) = each(
    ("seeing-double", "Room 19 | Seeing Double", "RDDDL"),
    ("off-my-mat", "Room 20 | Off My Mat!", "DRMDLLU"),
    ("scoot-over", "Room 21 | Scoot Over", "DLUMURR"),
    ("doorstop", "Room 22 | Doorstop", "DDLUMRRUL"),
    ("pair-of-jacks", "Room 23 | A Pair of Jacks", "LUUMLDRRULMD"),
    ("curtain-call", "Room 24 | Curtain Call", "LMULLMDRUUMUURDDRD"),
  )
  tab = open_quietly("/?room={id}")
  expect text_of(tab, ".heading hgroup > *") == "Encore · {heading}"
  play(tab, moves)
  expect text_of(tab, ".applause p") == "{moves.size} moves, right on par."
}
