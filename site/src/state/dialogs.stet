// Which dialog is open. A form that's given no id is for something new.
import ../rules/family { HouseholdId, PersonId }
import ../rules/reel { PhotoId }
import ./player

pub type Form =
  | photo(PhotoId?)
  | household(HouseholdId?)
  | person(PersonId)
  | music
  | relatives_sheet
  | photos_sheet

pub var current: Form? = none

pub fn open(form: Form) {
  player.pause()
  @current = form
}

pub fn close() { @current = none }
