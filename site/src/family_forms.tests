// Adding, editing and removing households and relatives.
import test_tabs { css, role }
import ./page_helpers { open_small, text_of }

with test_tabs

test "a new household gets a house, and its people are listed as in no photo" {
  tab = open_small()
  tab.click("Family")
  tab.click("Add a household")
  tab.type(css("form textarea"), "Gus Lee 2001\nHal Lee")
  tab.click("Save")
  expect tab.is_visible("Give the household a name.")
  tab.type("Household's name", "Hull")
  tab.type("Descends from", "York")
  tab.click("Save")
  expect text_of(tab, ".headcount") == "8 relatives in 4 households"
  expect tab.texts(css(".household hgroup p")) == ["From Elders", "From Elders", "From York"]
  expect tab.texts(css(".house .sign")) == ["Elders", "Leeds", "York", "Hull"]
  tab.click("Swaps")
  expect text_of(tab, ".roll.unphotographed li") == "York: Flo | Hull: Gus, Hal"
}

test "a household isn't offered its own descendants as a parent" {
  tab = open_small()
  tab.click("Family")
  tab.click("Edit Elders")
  expect tab.count(css("form option")) == 1
  tab.click("Cancel")
  tab.click("Edit York")
  expect tab.count(css("form option")) == 3
}

test "someone who moves house keeps their photos" {
  tab = open_small()
  tab.click("Family")
  tab.click("Edit Di Lee")
  tab.type("Name", "Diana Lee")
  tab.type("Household", "York")
  tab.click("Save")
  tab.click("Swaps")
  expect text_of(tab, ".roll.glimpsed li") == "Leeds: Cy | York: Diana"
}

test "removed people no longer crowd a picture, and Undo brings them back" {
  tab = open_small()
  tab.click("Family")
  tab.click("Edit Leeds")
  tab.click("Remove it and its people")
  expect tab.is_visible(role(:img, "Bob Lee: 4.0 s in all"))
  tab.click("Edit Ann Lee")
  tab.click("Remove from the family")
  expect tab.is_visible(role(:img, "Bob Lee: 8.0 s in all"))
  tab.click("Undo")
  tab.click("Undo")
  expect tab.is_visible(role(:img, "Bob Lee: 3.5 s in all"))
}
