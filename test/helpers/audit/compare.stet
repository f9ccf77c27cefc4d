// Checks a COMPARE's ranking and pairs against the layouts that it sent.
import ../client { Client, confirm, last_line }
import ./layouts { Layouts, Parcels, agrees, check_layouts, last_layouts, sent_for, tenths }

fn check_gain(line: Str, layouts: Layouts, land: Str) {
  (sent, signed) = (sent_for(layouts, land), sent_for(layouts, "signed"))
  confirm("{line} has its gain", agrees(tenths(line, "gain="), [sent.energy, -signed.energy]))
  confirm("{line} has its turbines", tenths(line, "added=") == 10 * (sent.count - signed.count))
}

pub fn check_ranking(reply: [Text], parcels: Parcels, layouts: Layouts) {
  worths = reply.filter(line => line.starts_with("WORTH "))
  confirm("the best come first", worths.map(line => -tenths(line, "gain=")).is_sorted())
  confirm("each parcel is ranked once", worths.size == parcels.unsigned.size)
  for name in parcels.unsigned {
    line = worths.first_where(each => each.starts_with("WORTH {name} ")) else panic("no {name}")
    check_gain(line, layouts, "+{name}")
  }
}

// Returns whether the pair is named.
fn check_pair(reply: [Text], layouts: Layouts, a: Str, b: Str) -> Bool {
  margin = tenths(last_line(reply), "margin=")
  [signed, first, second, both] = ["signed", "+{a}", "+{b}", "+{a},+{b}"].map(
    land => sent_for(layouts, land).energy
  ) else panic("there are four")
  terms = [both, -first, -second, signed]
  line = reply.first_where(each => each.starts_with("TOGETHER {a} {b} ")) else {
    confirm("{a} and {b} add nothing extra", terms.sum() < margin or agrees(margin, terms))
    return false
  }

  check_gain(line, layouts, "+{a},+{b}")
  confirm("{line} has its extra", agrees(tenths(line, "extra="), terms))
  confirm("{line} is over the margin", tenths(line, "extra=") >= margin)
  alone = [max(first, second), -signed]
  if not agrees(margin, alone) {
    confirm(
      "{line} says if they're useless apart",
      line.ends_with(" only") == (alone.sum() < margin),
    )
  }

  true
}

// Returns how many pairs were named.
pub fn check_compare(edit server: Client, parcels: Parcels) -> Int {
  reply = server.ask("COMPARE")
  layouts = last_layouts(reply)
  check_layouts(edit server, parcels, layouts)
  signed = tenths(last_line(reply), "signed=")
  confirm("the signed land's energy is its layout's", signed == sent_for(layouts, "signed").energy)
  check_ranking(reply, parcels, layouts)

  var named = 0
  for i, a in parcels.unsigned {
    for b in parcels.unsigned[i + 1..] {
      if check_pair(reply, layouts, a, b) { named += 1 }
    }
  }

  confirm("no other pair is named", named == reply.count(line => line.starts_with("TOGETHER ")))
  named
}
