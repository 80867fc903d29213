// What a fresh yard is called, and all that's known of it before it's hung out.
import time { Date }

pub table Load | title: Str | lines: List<Int> | pars: List<Int> {
  light        | "Light"    | [1]              | [3, 4]
  full         | "Full"     | [2]              | [5, 6]
  heavy        | "Heavy"    | [2, 3]           | [7, 8, 9]
}

const last_number = 999_999

pub type Number = Int where 1 <= it <= last_number

pub data Fresh { load: Load, number: Number }

pub fn Fresh.title(self) -> Text { "{@load.title} load No. {@number}" }

// It's in the yard's link, and its score and attempt are saved under it.
pub fn Fresh.id(self) -> Text { "{@load.name}-{@number}" }

// A yard has just one id, so "light-08" is none.
pub fn Fresh.from_id(id: Str) -> Fresh? {
  claim if result is some(found) { found.id() == id }

  (name, digits) = id.cut('-')
  found = Fresh { load: try Load.from_name(name), number: try read_number(try digits) }
  if found.id() == id { found } else { none }
}

pub fn read_number(digits: Str) -> Number? { Number.of(try digits.parse_digits(10)) }

// So a link opens its own yard, and no two fresh yards share a score or an attempt.
pub proof fn an_id_reads_back(fresh: Fresh) { claim Fresh.from_id(fresh.id()) == some(fresh) }

// A load's pars take turns, so the stars for a score can be shown without making its yard.
pub fn Fresh.par(self) -> Int {
  claim match @load {
    :light => 3 <= result <= 4
    :full => 5 <= result <= 6
    :heavy => 7 <= result <= 9
  }

  @load.pars[(@number - 1) % @load.pars.size]
}

pub fn Fresh.next(self) -> Fresh {
  claim result.load == @load
  claim result.number == if @number == 999_999 { 1 } else { @number + 1 }

  Fresh { ..self, number: @number % last_number + 1 }
}

const first_day = Date { year: 2027, month: 1, day: 1 }

// After the last number, the days start again from 1.
pub fn number_on(day: Date) -> Number {
  max(day.day_number() - first_day.day_number(), 0) % last_number + 1
}
