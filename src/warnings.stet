// Sends the warnings that begin a search's reply. They're about all of the study, whichever land is
// tried.
import tasks
import server/listener { Connection }
import ./bands { Bands }
import ./gaps
import ./homes
import ./report
import ./run { Run }
import ./sharing
import ./stopping { check_still_wanted }
import ./study { Study }

// The gaps of this many parcels are found together. A whole study's lines can take 160 MB, which is
// too much to hold.
const batch_size = 4

pub fn send(edit run: Run, edit client: Connection) {
  run.counts.gaps = send_gaps(run.given, edit client)
  homeless =
    sharing.compute(() => homes.find_homeless(run.given, run.surveyed.ground.area.clearances.home))
  if homeless.is_empty() { return }
  client.send(report.text_of([report.no_home_line(run.given, homeless)]))
  client.flush()
}

// Sends a line for each pair of parcels that leaves a gap, and returns how many there were.
fn send_gaps(given: Study, edit client: Connection) -> Int {
  shapes = sharing.compute(() => Frozen.of(given.parcels.map(parcel => Bands(parcel.outline))))
  var sent = 0
  for batch in List.filled_by(given.parcels.size, i => i).chunks(batch_size) {
    check_still_wanted(edit client)
    found = tasks.map(batch, first => {
      sharing.compute(() => gaps.after(shapes.value, first).map(gap => report.gap_line(given, gap)))
    })

    for lines in take found {
      sent += lines.size
      client.send(report.text_of(lines))
    }

    client.flush()
  }

  sent
}
