// What a waiver is.

import time { Date }
import ./codes { Selector }
import ./regions { Region, lies_within }
import ./scopes { Scope }

// How many findings a waiver may excuse in one run. With `exactly`, it also expects that many.
pub type Count = up_to(Size) | exactly(Size) | unlimited

// How many findings a waiver with this count may excuse, in a run that has `total`.
internal fn Count.limit(self, total: Size) -> Size {
  match self {
    :up_to(limit) | :exactly(limit) => limit
    :unlimited => total
  }
}

pub data Waiver {
  codes: Selector,
  region: Region,
  // If there is one, the waiver covers only findings with exactly this message, which may be empty.
  message: Text? = none,
  reason: Text,
  count: Count = :up_to(1),
  // The last day on which it works, or none if it never expires.
  last_day: Date? = none,
  // Where it was written, such as "waivers.toml:4". It's only used in messages.
  source: Text = "",
}

internal fn Waiver.scope(self) -> Scope {
  Scope { codes: @codes, region: @region, message: @message }
}

pub fn Waiver.has_expired(self, today: Date) -> Bool { @last_day is some(day) and day < today }

// Greater for a waiver that lasts longer.
internal fn Waiver.end(self) -> Int { @last_day?.day_number() else Int.max_value() }

// Whether a waiver is live, and expects more findings than the `used` that it excused.
pub fn is_short(waiver: Waiver, used: Size, today: Date) -> Bool {
  waiver.count is :exactly(expected) and used < expected and not waiver.has_expired(today)
}

pub spec fn was_checked(waiver: Waiver, checked: [Region]) -> Bool {
  any region in checked { not region.is_blank and lies_within(waiver.region, region) }
}
