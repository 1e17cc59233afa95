import test_tabs { css, open_blank_tab, open_tab }
import ./playing { advice, bars_with, figures, follow_hints, open_house, pipe, text_of }
import ./rules/house { name_of }
import ./rules/houses { houses }
import ./storing { game_key, house_key }

with test_tabs

test "stars come only on letting go, and nibbling a spare brace earns the rest" {
  tab = open_tab("/")
  tab.click("Baker's Cottage")
  expect text_of(tab, ".goals span") == "Make it stand | Use just 2 braces | Use just 48 cm"
  pipe(tab, "CE EH BC")
  expect text_of(tab, ".goals small") == "3 piped | 69 used"
  expect text_of(tab, "#total") == "0 of 36 stars"
  tab.click("Let go")
  expect advice(tab) == "It stands! Nibble a red brace to earn more stars."
  expect text_of(tab, "#total") == "1 of 36 stars" and text_of(tab, ".met span") == "Make it stand"
  expect tab.count(css(".stick[data-tint=decorated]")) == 0
  tab.press_in("Nibble wasted brace BC", "enter")
  expect tab.count(css(".stick[data-tint=decorated]")) == 8
  expect text_of(tab, "#total") == "3 of 36 stars" and tab.count(css(".met")) == 3
}

test "a longer way earns two stars, and a worse try later takes none away" {
  tab = open_tab("/")
  tab.click("Baker's Cottage")
  pipe(tab, "CE EG")
  tab.click("Let go")
  expect advice(tab) == "It stands, on the fewest braces! It can be done with 7 cm less icing."
  tab.press_in("Nibble brace CE", "enter")
  expect tab.count(css("nav [aria-current=true] .earned")) == 2
}

test "each house keeps its icing, even after a reload" {
  tab = open_tab("/")
  pipe(tab, "AD")
  tab.click("Baker's Cottage")
  pipe(tab, "EH")
  tab.reload()
  expect text_of(tab, "h2") == "Baker's Cottage"
  expect figures(tab) == "1 free motion | 60 cm of icing left"
  tab.click("The Sliding Roof")
  expect figures(tab) == "1 free motion | 39 cm of icing left"
}

test "saved braces that break the rules are left off" {
  tab = open_tab("/")
  text =
    `{"open_house":"Gone","attempts":{"The Sliding Roof":{"braces":[[0,99],[3,0],[1,2],[4,4]]}}}`
  tab.store(:local, game_key, text)
  tab.reload()
  expect figures(tab) == "1 free motion | 39 cm of icing left"
  pipe(tab, "CF")
  tab.reload()
  expect figures(tab) == "0 free motions | 8 cm of icing left"
}

test "a game that was saved before Start over was kept opens with its stars and icing" {
  tab = open_tab("/")
  text = `{"open_house":"Nutcracker Hall","attempts":{"Nutcracker Hall":{"braces":[[3,7],[6,10]],"best_stars":2}}}`
  tab.store(:local, game_key, text)
  tab.reload()
  expect figures(tab) == "6 free motions | 128 cm of icing left" and tab.is_disabled("Undo")
  expect text_of(tab, "#total") == "2 of 36 stars"
}

test "a game that was saved under one key opens whole, and none of it comes back once it's changed" {
  set_time_limit(120s)
  tab = open_blank_tab()
  text = `{"open_house":"Manor No. 8","attempts":{"The Sliding Roof":{"braces":[[2,5],[0,3]],"best_stars":3,"cleared":[],"changes":2},"Manor No. 8":{"braces":[[8,9],[4,5]],"best_stars":0,"cleared":[],"changes":2}}}`
  tab.store(:local, game_key, text)
  tab.visit("/")
  expect text_of(tab, "h2") == "Manor No. 8" and bars_with(tab, ".brace", "IJ EF") == "IJ EF"
  tab.press_in("Fresh from the oven", "enter")
  expect text_of(tab, ".shelf li") == "Manor No. 8"
  tab.press("escape")
  open_house(tab, "The Sliding Roof")
  expect bars_with(tab, ".brace", "CF AD") == "CF AD"
  expect tab.count(css("nav [aria-current=true] .earned")) == 3
  tab.press_in("Nibble brace AD", "enter")
  open_house(tab, "Manor No. 8")
  tab.click("Start over")
  tab.reload()
  expect tab.count(css(".brace")) == 0 and text_of(tab, "#total") == "3 of 36 stars"
  tab.click("Undo")
  expect bars_with(tab, ".brace", "IJ EF") == "IJ EF"
}

test "the page says so while it can't save, and saves every house once it can" {
  tab = open_tab("/")
  tab.set_storage_full(true)
  pipe(tab, "AD CF")
  tab.press("g")
  open_house(tab, "Baker's Cottage")
  pipe(tab, "CH")
  tab.press_in("Try again", "enter")
  expect tab.count(css("body"), showing: "Your changes couldn't be saved on this device.") == 1
  tab.set_storage_full(false)
  if each(false, true) { tab.press_in("Try again", "enter") } else { tab.press("g") }
  expect tab.count(css("body"), showing: "Your changes couldn't be saved on this device.") == 0
  tab.reload()
  expect figures(tab) == "1 free motion | 40 cm of icing left"
  expect text_of(tab, "#total") == "3 of 36 stars"
}

test "the game goes on while nothing can be saved, and is saved once there's room" {
  tab = open_tab("/")
  tab.set_storage_full(true)
  pipe(tab, "AD DE")
  for house in ["Sugar Mill", "The Sliding Roof"] { tab.click(house) }
  tab.click("Undo")
  expect figures(tab) == "1 free motion | 39 cm of icing left"
  tab.set_storage_full(false)
  pipe(tab, "CF")
  tab.reload()
  expect figures(tab) == "0 free motions | 8 cm of icing left"
}

test "the whole village can be finished, and its finale doesn't follow me to a fresh house" {
  set_time_limit(120s)
  tab = open_tab("/")
  for number, house in houses {
    if number > 0 { tab.click("Next house") }
    pipe(tab, house.recipe.map(name_of).join(" "))
    tab.click("Let go")
    expect text_of(tab, "#total") == "{3 * (number + 1)} of 36 stars"
  }

  expect advice(tab)
    == "Every window in the village is lit, and not a drop was wasted. Happy holidays!"
  tab.click("Next house")
  expect text_of(tab, "h2") == "Cottage No. 1"
  follow_hints(tab)
  tab.press("g")
  expect advice(tab) == "It stands, on the least icing possible. Three stars!"
  expect text_of(tab, "#total") == "36 of 36 stars"
}

test "a house whose save can't be read is bare, and spoils no other" {
  tab = open_tab("/")
  pipe(tab, "AD CF")
  tab.press("g")
  open_house(tab, "Baker's Cottage")
  pipe(tab, "CH")
  tab.store(:local, house_key("Baker's Cottage"), "not a save")
  tab.reload()
  expect figures(tab) == "2 free motions | 80 cm of icing left"
  expect text_of(tab, "#total") == "3 of 36 stars"
  pipe(tab, "EH")
  tab.reload()
  expect bars_with(tab, ".brace", "CH EH") == "EH" and text_of(tab, "#bag") == "60 cm of icing left"
  open_house(tab, "The Sliding Roof")
  expect bars_with(tab, ".brace", "AD CF") == "AD CF"
}

test "a Start over that was saved under one key can be undone, once" {
  tab = open_blank_tab()
  text = `{"open_house":"Nutcracker Hall","attempts":{"Nutcracker Hall":{"braces":[],"best_stars":2,"cleared":[[3,7],[6,10]],"changes":3}}}`
  tab.store(:local, game_key, text)
  tab.visit("/")
  expect figures(tab) == "8 free motions | 170 cm of icing left"
  expect text_of(tab, "#total") == "2 of 36 stars"
  tab.click("Undo")
  expect figures(tab) == "6 free motions | 128 cm of icing left"
  tab.reload()
  expect bars_with(tab, ".brace", "DH GK") == "DH GK" and tab.is_disabled("Undo")
}

// If this fails, a tab that has an earlier version open may not read what this one saves.
test "a game is stored as just these texts" {
  tab = open_tab("/")
  pipe(tab, "DA CF")
  tab.press("g")
  open_house(tab, "Baker's Cottage")
  pipe(tab, "CH")
  tab.press("s")
  expect tab.stored_keys(:local).map(key => "{key} {tab.stored(:local, key) else ""}") == [
    `icing-holds-it-up {"open_house":"Baker's Cottage","attempts":{}}`,
    `icing-holds-it-up/Baker's Cottage {"braces":[],"best_stars":0,"cleared":[[2,7]],"changes":2}`,
    `icing-holds-it-up/The Sliding Roof {"braces":[[0,3],[2,5]],"best_stars":3,"cleared":[],"changes":2}`,
  ]
}
