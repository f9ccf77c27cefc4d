import ./arguments { parse_choice }
import ./samples { rectangle, study_of }

// The parcels a to d cost 10, 10, 20 and nothing, e has no price, and home is signed.
fn priced_study() -> Study {
  names = ["a", "b", "c", "d", "e", "home"]
  parcels = List.filled_by(6, i => rectangle(names[i], "unsigned", 10 * i, 0, 10 * i + 10, 10))
  study_of(parcels + ["SIGN home\nPRICE a 10\nPRICE b 10\nPRICE c 20\nPRICE d 0\nPRICE home 999"])
}

fn choices_in(words: Str) -> List<Choice> { words.words().map(word => parse_choice(word)) }

fn shortlist(budget: Amount, words: Str) -> Shortlist {
  Shortlist.of(priced_study(), budget, choices_in(words))
}

fn land(words: Str) -> Land { priced_study().land_with(choices_in(words)) }

test "a set qualifies if it has only candidates, has all that's insisted on, and is affordable" {
  wanted = shortlist(20, "+a -b")
  expect wanted.qualifies(land("+a")) and wanted.qualifies(land("+a +d"))
  expect not wanted.qualifies(land(each("", "+d", "+a +b", "+a +c", "+a +e", "+a -home")))
  expect shortlist(30, "+a").qualifies(land("+a +c"))
}

test "choices that can't be met are refused" {
  expect shortlist(29, each("+home", "-home", "+a +a", "+a -a", "+e", "+a +c")) fails Refusal {
    reason: :bad,
    ..,
  }

  expect shortlist(29, each("+z", "-z")) fails Refusal { reason: :missing, .. }
  expect shortlist(30, "+a +c -e").least == land("+a +c")
}

test "there can be 100 candidates, besides those that are signed, unpriced or ruled out" {
  many = study_of(
    List.filled_by(103, i => {
      "{rectangle("p{i}", "unsigned", 10 * i, 0, 10 * i + 10, 10)}\nPRICE p{i} 5"
    }) + ["SIGN p0\nPRICE p1"]
  )
  expect Shortlist.of(many, 5, choices_in(each("", "+p2"))) fails Refusal { reason: :full, .. }
  expect Shortlist.of(many, 5, choices_in("-p2")).most.count(is_included => is_included) == 101
}

// Chooses with a budget of 30 and a margin of 2 MWh, from these sets in either order.
fn chosen(sets: [(Str, Tenths)]) -> Land? {
  options = sets.map(((words, energy)) => Option { land: land(words), energy })
  forward = shortlist(30, "").choose(options, 2.0)
  expect shortlist(30, "").choose(options.reversed(), 2.0) == forward
  forward?.land
}

test "the cheapest set within the margin of the best qualifying one is chosen" {
  expect chosen([("", 47.9), ("+a", 48.0), ("+c", 50.0), ("+e", 99.0), ("+a +b +c", 99.0)])
    == land("+a")
  expect chosen([("+a", 47.9), ("+c", 50.0)]) == land("+c")
  expect chosen([("+e", 99.0)]) is none
}

test "ties go to fewer parcels, then to more energy, and then to the earlier names" {
  expect chosen([("+a +b", 50.0), ("+c", 49.0)]) == land("+c")
  expect chosen([("+d", 50.0), ("", 49.0)]) == land("")
  expect chosen([("+a", 49.9), ("+b", 50.0)]) == land("+b")
  expect chosen([("+a +c", 50.0), ("+b +c", 50.0)]) == land("+a +c")
}
