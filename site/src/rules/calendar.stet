// The river's year has twelve months of thirty days, so that a ride's length is easy to count.

pub const days_in_month = 30
pub const days_in_year = 360
pub const last_year = 30

// Day 0 is the first of January.
pub type Day = Int where 0 <= it < days_in_year

// Lures are only waved from March to September, so every ride ends within its year.
pub type LureDay = Int where 60 <= it < 270

// A flood comes in December, long after the last larvae have dropped off.
pub const flood_day = 340

// The year after the last is the keeper's retirement, in which nothing more is played.
pub type Year = Int where 1 <= it <= last_year + 1

// The months in which a mother can wave her lure.
pub table Month | first_day: Int {
  march         | 60
  april         | 90
  may           | 120
  june          | 150
  july          | 180
  august        | 210
  september     | 240
}

const month_names: List<Text> = [
  "January", "February", "March", "April", "May", "June", "July", "August", "September", "October",
  "November", "December",
]

pub fn month_name(day: Day) -> Text { month_names[day / days_in_month] }

pub fn date_text(day: Day) -> Text { "{day % days_in_month + 1} {month_name(day)}" }

pub fn Month.title(self) -> Text { month_name(@first_day) }

pub fn Month.days(self) -> List<LureDay> {
  claim every day in result { @first_day <= day < @first_day + days_in_month }
  claim every day in @first_day..@first_day + days_in_month { result.has(day) }

  var days = List<LureDay>()
  for day in @first_day..@first_day + days_in_month { days.push(day) }
  days
}

expect date_text(0) == "1 January" and date_text(359) == "30 December"
expect Month.may.days().first() == 120 and Month.may.days().last() == 149
expect Month.september.title() == "September"
