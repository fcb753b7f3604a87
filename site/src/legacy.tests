// Links and saves as earlier versions wrote them. Don't rewrite them.
import test_tabs { css }
import ./maker { enter_par, make_from }
import ./player {
  fire_and_skip, follow, heading, notices, open_game, open_link, shared_list, verdict,
}
import ./samples { miss, push }
import ./stored { bookmark_key, draft_key, nine_key, old_list_key, put_save, saved_text }

with test_tabs

// These are from before a par could be chosen. This is "Buried", solved by one push.
const old_link = "/#"
  + "ASUkAQZ_-kJ__imAAg-ABfZ_-E9__DaAAByABAKAB-l_9lt_-kJ__imAAg-ABfWACd1_9Gh_-E9__DaAAB2AB-iA"
  + "C9B_9lt_-kJ__imAAg-ABfWACd1_-E9__DaAAByABAKAB-l_-kJ__imAAg-ABfZ_9d1_9d5_9d1_9d1_-T5_-T9_"
  + "-T9_-T9_-T9__J9__J9__J9__KB__KB__J-AAACAAACAAACAAACAAACAAACAA2GAA2GAA2GAA2CAA2CAA2GABsKA"
  + "BsGABsGABsGABsGACiOACiKACiOACiMC08VCdXJpZWQ"

const start = `[{"x":-1470,"y":-2595},{"x":-471,"y":-2594},{"x":527,"y":-2595},`
  + `{"x":1526,"y":-2595},{"x":-1969,"y":-1730},{"x":-970,"y":-1729},`
  + `{"x":28,"y":-1729},{"x":1026,"y":-1729},{"x":2025,"y":-1729},`
  + `{"x":-2469,"y":-865},{"x":-1470,"y":-865},{"x":-471,"y":-865},`
  + `{"x":527,"y":-864},{"x":1525,"y":-864},{"x":2525,"y":-865},{"x":-2968,"y":0},`
  + `{"x":-1969,"y":0},{"x":-970,"y":0},{"x":29,"y":0},{"x":2024,"y":0},`
  + `{"x":3024,"y":0},{"x":-2469,"y":865},{"x":-1470,"y":865},{"x":-471,"y":865},`
  + `{"x":527,"y":864},{"x":1525,"y":864},{"x":2525,"y":865},{"x":-1969,"y":1730},`
  + `{"x":-970,"y":1729},{"x":28,"y":1729},{"x":1026,"y":1729},{"x":2025,"y":1729},`
  + `{"x":-1470,"y":2595},{"x":-471,"y":2594},{"x":527,"y":2595},{"x":1526,"y":2595}]`

const solved = `[{"x":-1497,"y":-2596},{"x":-498,"y":-2595},{"x":501,"y":-2594},`
  + `{"x":1500,"y":-2594},{"x":-1996,"y":-1731},{"x":-997,"y":-1730},`
  + `{"x":1,"y":-1729},{"x":999,"y":-1729},{"x":1998,"y":-1728},{"x":-2496,"y":-866},`
  + `{"x":-1497,"y":-865},{"x":-499,"y":-865},{"x":500,"y":-864},{"x":1498,"y":-864},`
  + `{"x":2497,"y":-863},{"x":-2996,"y":-2},{"x":-1997,"y":-1},{"x":-998,"y":0},`
  + `{"x":0,"y":0},{"x":998,"y":1},{"x":1997,"y":1},{"x":-2497,"y":863},`
  + `{"x":-1498,"y":864},{"x":-500,"y":864},{"x":499,"y":865},{"x":1497,"y":866},`
  + `{"x":2496,"y":866},{"x":-1998,"y":1729},{"x":-1000,"y":1729},{"x":-1,"y":1729},`
  + `{"x":997,"y":1730},{"x":1996,"y":1731},{"x":-1500,"y":2594},{"x":-501,"y":2594},`
  + `{"x":498,"y":2595},{"x":1497,"y":2596},{"x":2996,"y":2}]`

const old_draft = `{"draft":{"title":"Buried","setup":{"atoms":`
  + start
  + `,"goal":37},`
  + `"run":{"cluster":{"atoms":`
  + solved
  + `,"originals_left":36,"starting_size":36,"fired":1,`
  + `"stuck":1,"never_stuck":0,"knocked_out":0},"shots":[{"bearing":90,"offset":0,"speed":5}]},`
  + `"found":{"setup":{"atoms":`
  + start
  + `,"goal":37},`
  + `"shots":[{"bearing":90,"offset":0,"speed":5}]},`
  + `"try_was_damaged":false,"has_lost_solution":false},"has_lost_draft":false}`

// The link's puzzle, after the miss and the push.
const old_list = `{"entries":[{"puzzle":{"title":"Buried","goal":37,"atoms":`
  + start
  + `,"solution":[{"bearing":90,"offset":0,"speed":5}]},"cluster":{"atoms":`
  + solved
  + `,"originals_left":36,"starting_size":36,"fired":2,"stuck":1,"never_stuck":1,"knocked_out":0},`
  + `"best":2,"was_damaged":false}],"has_dropped":false}`

const old_bookmark =
  `{"place":{"shared":{"title":"Buried","goal":37,"atoms":` + start + `,"par":1}}}`

test "an old link has its solution's length as its par, and is any new link with that par" {
  set_time_limit(120s)
  tab = open_link(old_link, browser: "other")
  expect tab.texts(css(".brief .eyebrow")) == ["Shared puzzle · par 1"]
  for shot in [miss, push] { fire_and_skip(tab, shot) }
  expect shared_list(tab) == ["Buried | Par 1 · goal 37 | ★★"]

  workshop = make_from(4)
  workshop.type("Title", "Buried")
  workshop.click("Try it")
  fire_and_skip(workshop, push)
  workshop.click("Back to the workshop")
  for par in ["", "1"] {
    enter_par(workshop, par)
    follow(tab, maker.copy_link(workshop))
    expect verdict(tab) == ["Flawless in 2 shots! Par is 1."]
    expect shared_list(tab) == ["Buried | Par 1 · goal 37 | ★★"]
  }

  enter_par(workshop, "3")
  follow(tab, maker.copy_link(workshop))
  expect shared_list(tab) == ["Buried | Par 3 · goal 37", "Buried | Par 1 · goal 37 | ★★"]
}

test "an old save opens where it was, with the same par, stars and link" {
  tab = open_game()
  for (key, text) in [
    (draft_key, old_draft),
    (old_list_key, old_list),
    (bookmark_key, old_bookmark),
  ] {
    put_save(tab, key, text, :unheard)
  }

  tab.reload()
  expect heading(tab) == "Buried" and verdict(tab) == ["Flawless in 2 shots! Par is 1."]
  expect shared_list(tab) == ["Buried | Par 1 · goal 37 | ★★"]
  tab.click("Workshop")
  expect maker.copy_link(tab) == old_link and tab.value("Par") == "" and notices(tab) == []
}

test "each save records a loss in the field that it always has" {
  (key, text) = each(
    (
      nine_key,
      `{"last_opened":"one_gap","clusters":{},"fewest_shots":{},"damaged":[],"has_lost_save":true}`,
    ),
    (bookmark_key, `{"was_lost":true}`),
    (draft_key, `{"has_lost_draft":true}`),
    (draft_key, old_draft.replace(`"has_lost_solution":false`, `"has_lost_solution":true`)),
    (old_list_key, `{"entries":[],"has_dropped":true}`),
  )

  tab = open_game()
  put_save(tab, key, text, :reloaded)
  expect notices(tab).size == 1
  tab.click("Dismiss")
  expect notices(tab) == [] and saved_text(tab, key) == text.replace("true", "false")
}
