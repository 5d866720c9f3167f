// The sizes of gowns and brides, in whole centimeters. A form shows the message after each `where`.

// From the hollow of the neck to the hem.
pub type Length = Int where 80 <= it <= 200, "Enter whole centimeters, from 80 to 200."
pub type Waist = Int where 45 <= it <= 200, "Enter whole centimeters, from 45 to 200."
pub type CleaningDays = Int where 1 <= it <= 180, "Enter a number of days from 1 to 180."

// All that decides who can wear a gown, and when.
pub data Sizing { length: Length, min_waist: Waist, max_waist: Waist, cleaning_days: CleaningDays }
  where min_waist <= max_waist, "The smallest waist can't be more than the largest."
