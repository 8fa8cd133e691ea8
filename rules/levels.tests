import ./codes { Group }
import ./regions { Location }

// Which of these settings decides a finding of "tabs" on line 15 of src/a.c.
fn winner(settings: List<Setting>) -> Size? {
  groups = Groups([
    Group { name: "style", codes: ["tabs", "naming", "long-line"] },
    Group { name: "spaces", codes: ["tabs", "long-line"] },
  ])

  Settings(settings).deciding(Finding { location: Location("src/a.c", 15), code: "tabs" }, groups)
}

fn wins_in_either_order(one: Setting, other: Setting) -> Bool {
  winner([one, other]) == 0 and winner([other, one]) == 1
}

fn tabs(level: Level, region: Region) -> Setting { Setting { level, codes: :code("tabs"), region } }

test "a setting for another code or another place decides nothing" {
  naming = Setting { level: :forbid, codes: :code("naming") }
  expect winner([naming, tabs(:forbid, Region("lib"))]) is none
}

test "the inner setting wins, even if it's for more codes" {
  inner = Setting { level: each(Level.all), codes: :all, region: Region("src/a.c") }
  expect wins_in_either_order(inner, tabs(each(:allow, :warn, :deny), Region("src")))
}

test "nothing lowers a forbidden code" {
  inner = tabs(each(:allow, :warn, :deny), Region.of_lines("src/a.c", 15, 15))
  expect wins_in_either_order(Setting { level: :forbid, codes: :group("style") }, inner)
}

test "in one region, the setting for fewer codes wins" {
  spaces = Setting { level: :warn, codes: :group("spaces") }
  expect wins_in_either_order(spaces, Setting { level: :deny, codes: :group("style") })
  expect wins_in_either_order(tabs(:allow, Region.everywhere()), spaces)
}

test "a tie goes to the stricter setting, and then to the first" {
  expect wins_in_either_order(tabs(:deny, Region("src")), tabs(:allow, Region("src")))
  expect winner([tabs(:warn, Region("src")), tabs(:warn, Region("src"))]) == 0
}

test "where two ranges cross, the one that starts later wins" {
  later = tabs(:allow, Region.of_lines("src/a.c", 12, 90))
  expect wins_in_either_order(later, tabs(:deny, Region.of_lines("src/a.c", 10, 16)))
}
