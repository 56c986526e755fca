// Which dialog is open. A form that's given no id is for something new.
import ../rules/family { HouseholdId, PersonId }
import ../rules/reel { PhotoId }
import ./player

pub type Dialog =
  | photo(PhotoId?)
  | household(HouseholdId?)
  | person(PersonId)
  | music
  | relatives_sheet
  | photos_sheet
  | presentation
  | help

pub var current: Dialog? = none

pub fn open(dialog: Dialog) {
  player.pause()
  @current = dialog
}

pub fn close() { @current = none }
