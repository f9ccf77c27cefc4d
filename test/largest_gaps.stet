// Looks for gaps in studies at the size limits, which are shaped to make that hard. It mustn't take
// long, keep another client waiting or run a small server out of memory.
import exec
import ./helpers/client {
  Client, confirm, confirm_prompt, last_line, start_server, while_another_asks,
}

// The search itself has next to nothing to do.
const settings = """
  CLEARANCES 450 200 520
  TURBINE 130 3:0:0.8 11:3400:0.6 25:3400:0.05
  WIND 0 0 8:4000
  CAP 1
  GRID 10000
  """

const length = 100_000

// The studies run north, and are where positions have the most digits.
fn at(along: Int, across: Int) -> Text { "{across - 9_900_000},{along - 9_900_000}" }

// Its teeth are so long and thin that every comb's fit side by side in one meter.
fn comb(index: Int, teeth: Int) -> Text {
  start = index * (teeth + 1)
  zigzag = List.filled_by(teeth, i => "{at(start + i, 0)} {at(length + start + i, 1)}").join(" ")
  "PARCEL comb{index} signed {at(start, -1)} {zigzag} {at(start + teeth, 0)}"
}

// It has 500 corners, which are all within 5 m of every tooth. Two are on its near side. Its north
// end slants, or the spot halfway from the last corner to a leaning tooth would be just past it.
fn block(index: Int, near_side: Int) -> Text {
  start = length / 2 + 1_000 * index
  zigzag = List.filled_by(498, i => at(start + i, 4 + i % 2)).join(" ")
  "PARCEL block{index} signed {at(start, near_side)} {zigzag} {at(start + 498, near_side)}"
}

// Expects each block to have a gap with each comb, at this many corners.
fn place(edit manager: Client, pairs: Int, corners: Int) {
  began = Clock.monotonic()
  manager.send("PLACE")
  var named = 0, with_block = 0, line = manager.next_line()
  while line.starts_with("GAP ") {
    named += 1
    if line.starts_with("GAP block") {
      with_block += 1
      confirm("{corners} corners are named", line.count(",") == corners)
    }

    line = manager.next_line()
  }

  confirm("each block is named with each comb", with_block == pairs)
  confirm("a layout follows", line.starts_with("LAYOUT signed "))
  confirm("the OK counts the gaps", manager.next_line().ends_with(" gaps={named}"))

  // It takes about two seconds, but the other scripts share this machine.
  confirm_prompt("the reply ends", began, 30s)
}

// These two use the last study. Its reply is so long that the server has to wait for it to be read.
fn stop_partway(edit manager: Client) {
  manager.send("PLACE")
  _ = manager.next_line()
  manager.send("STOP")
  confirm("a STOP ends the list early", manager.reply("ERR stopped").size < 10_000)
  _ = manager.reply("OK")
}

fn change_partway(edit manager: Client, take other: Client) {
  manager.send("PLACE")
  lines = [manager.next_line()]
  other.open("hard-1", ["REMOVE block9"])

  reply = lines + manager.reply()
  confirm("its gaps are still named", reply.count(line => line.starts_with("GAP block9 ")) == 464)
  confirm(
    "the count comes before stale",
    last_line(reply).ends_with(" gaps={reply.size - 2} stale"),
  )
}

data Case { blocks: Int, near_side: Int, combs: Int, teeth: Int, corners: Int }

fn main() {
  (_server, port) = start_server([exec.EnvVar { name: "STET_MEMORY", value: "384M" }])
  var manager = Client(port)
  cases = [
    // A hundred million halfway spots have to be located, and nearly all are on their own block.
    Case { blocks: 20, near_side: 1, combs: 20, teeth: 249, corners: 2 },
    // These blocks are too thin for that, so eight million corners are named.
    Case { blocks: 36, near_side: 3, combs: 464, teeth: 1, corners: 500 },
  ]
  for i, case in cases {
    blocks = List.filled_by(case.blocks, index => block(index, case.near_side))
    combs = List.filled_by(case.combs, index => comb(index, case.teeth))
    manager.open("hard-{i}", [settings] + blocks + combs)
    while_another_asks(port, () => place(edit manager, case.blocks * case.combs, case.corners))
  }

  stop_partway(edit manager)
  change_partway(edit manager, Client(port))
}
