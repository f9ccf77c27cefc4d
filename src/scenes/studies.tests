// Opening, changing and showing a study.
import tasks
import server/scenarios { power_loss, start }
import ../geometry
import ../main { with_server }
import ../samples { rectangle }
import ../study
import ./helpers/client { change, everything_saved, expect_refused, lines_shown, send, set_up }
import ./helpers/farms { bargains, defaults, every_setting, farmstead, neighbors, west_wind }
import ./helpers/replies { last_line }

with scenarios

// Only the first two can be opened.
const study_names: List<Text> = ["marsh", "ridge", "st.johns", "north ridge", "-ridge", ""]

type Caller = Int where 0 <= it < 2
type Named = Int where 0 <= it < 6
type Step = open(Caller, Named) | set_cap(Caller) | bad_cap(Caller) | delete(Caller, Named)
type Steps = List<Step> where it.size <= 12

type Lease { is_signed: Bool, price: study.Amount?, setback: geometry.Distance? }

// ## Which study is open

test "studies are opened, listed and deleted, and survive a power failure" {
  with_server(() => {
    expect send("ann", "OPEN ridge") == "OK revision=1"
    expect send("ann", "OPEN marsh") == "OK revision=2"
    expect send("bo", "OPEN ridge") == "OK revision=1"
    expect send("bo", "DELETE ridge") == "OK"
    expect send("bo", "DELETE ridge") == "ERR missing there is no study named ridge"

    power_loss()
    start([])
    expect send("later", "STUDIES") == "STUDY marsh\nOK"
    expect send("later", "OPEN ridge") == "OK revision=3"
  })
}

test "after an OPEN is refused, the commands that follow don't change the study before it" {
  (name, reason) = each(("st.johns", "bad"), ("north ridge", "bad"), ("one-too-many", "full"))
  with_server(() => {
    others = List.filled_by(199, i => "OPEN other-{i}").join("\n")
    expect send("ann", "{others}\nOPEN ridge\nHOMES 1,1").ends_with("OK revision=201")

    [opened, changed] = send("ann", "OPEN {name}\nHOMES 5,5").lines() else panic("two were sent")
    expect opened.starts_with("ERR {reason} ")
    expect changed == "ERR missing OPEN a study first"
    expect send("ann", "OPEN ridge\nSHOW")
      == "OK revision=201\nHOMES 1,1\n{defaults}\nOK revision=201"
  })
}

test "a change reaches the study that its client last asked for, and no other" (steps: Steps) {
  with_server(() => {
    // What SHOW should list for each study, and the name in each client's last OPEN.
    var studies = Map<Text, Text>(), asked_for: List<Text> = ["", ""]
    for i, step in [Step.open(0, 0), Step.open(1, 1)] + steps + [Step.set_cap(0), Step.set_cap(1)] {
      match step {
        :open(caller, named) => {
          asked_for[caller] = study_names[named]
          expect send("client-{caller}", "OPEN {asked_for[caller]}").starts_with("OK")
            == (named < 2)
          if named < 2 { _ = studies.get_or_insert(asked_for[caller], defaults) }
        }
        :set_cap(caller) => {
          exists = studies.has(asked_for[caller])
          expect send("client-{caller}", "CAP {i}").starts_with("OK") == exists
          if exists { studies[asked_for[caller]] = "CAP {i}\n{defaults}" }
        }
        :bad_cap(caller) => expect send("client-{caller}", "CAP -1").starts_with("ERR bad")
        :delete(caller, named) => {
          _ = send("client-{caller}", "DELETE {study_names[named]}")
          studies.swap_remove(study_names[named])
        }
      }
    }

    expected = studies.map((name, shown) => "STUDY {name}\n{shown}").sorted()
    expect everything_saved("reader") == expected.join("\n")
  })
}

// ## Parcels and settings

test "parcels are added, signed and removed" {
  with_server(() => {
    expect send("ann", "SHOW") == "ERR missing OPEN a study first"
    expect send("ann", "OPEN ridge") == "OK revision=1"
    expect send("ann", "PARCEL oak unsigned 0,0 90,0 0,90") == "OK revision=2"
    expect send("ann", "PARCEL elm signed 90,0 90,90 0,90") == "OK revision=3"
    expect send("ann", "PARCEL elm signed 0,0 -9,0 0,-9")
      == "ERR exists there is already a parcel named elm"
    expect send("ann", "PARCEL ash signed 1,1 -9,0 0,-9") == "ERR overlap it overlaps oak"
    expect send("ann", "SIGN oak\nUNSIGN elm") == "OK revision=4\nOK revision=5"
    expect send("ann", "SHOW")
      == "PARCEL elm unsigned 90,0 90,90 0,90\nPARCEL oak signed 0,0 90,0 0,90\n{defaults}\nOK revision=5"
    expect send("ann", "REMOVE oak") == "OK revision=6"
    expect send("ann", "SIGN oak") == "ERR missing there is no parcel named oak"

    expect send("bo", "DELETE ridge") == "OK"
    expect send("ann", "REMOVE elm") == "ERR missing there is no study named ridge"
  })
}

test "when clients add the same ground at once, only one of them gets it" {
  with_server(() => {
    for i in 0..3 { expect send("client-{i}", "OPEN ridge") == "OK revision=1" }
    replies = simulate(only: [], () => {
      tasks.map_index(3, i => send("client-{i}", "PARCEL p{i} signed 0,0 90,0 0,90"))
    })

    expect replies.count(reply => reply == "OK revision=2") == 1
    expect replies.count(reply => reply.starts_with("ERR overlap")) == 2
  })
}

test "a study is shown as the commands that made it, even after a power failure" {
  with_server(() => {
    expect send("ann", "OPEN ridge\n{every_setting}").ends_with("OK revision=10")
    power_loss()
    start([])
    expect send("later", "OPEN ridge\nSHOW") == "OK revision=10\n{every_setting}\nOK revision=10"
  })
}

// ## Prices and setbacks

test "a price outlasts a restart and a signing, but not its parcel" {
  with_server(() => {
    set_up(west_wind, bargains)
    power_loss()
    start([])
    expect send("later", "OPEN ridge\nSHOW")
      .contains("400,3400 0,3400\nPRICE big 45\nPRICE home 999\nPRICE small 10\nCLEARANCES ")

    expect send("later", "SIGN big\nUNSIGN home\nPRICE small 1000000000").ends_with("revision=14")
    expect lines_shown("later", "PRICE")
      == ["PRICE big 45", "PRICE home 999", "PRICE small 1000000000"]
    expect send("later", "PRICE z 5") == "ERR missing there is no parcel named z"
    expect send("later", "PRICE z") == "ERR missing there is no parcel named z"

    expect send("later", "PRICE small\nPRICE home 0\nREMOVE big\n{bargains.lines()[1]}")
      .ends_with("OK revision=18")
    expect lines_shown("later", "PRICE") == ["PRICE home 0"]
  })
}

test "a price changes no layout and no figure, and no work is done again for it" {
  request = each("ESTIMATE +big 200,200 200,1200", "PLACE +small", "COMPARE")
  with_server(() => {
    set_up(west_wind, bargains)
    _ = send("ann", request)
    before = send("ann", request)
    change("PRICE big\nPRICE small 7")
    expect send("ann", request) == before.replace("OK revision=11 ", "OK revision=13 ")
  })
}

test "a setback outlasts a restart, a signing and new homes, but not its parcel" {
  with_server(() => {
    expect not send("earlier", "OPEN ridge\n{neighbors}\nSETBACK farm 400").contains("ERR")
    power_loss()
    start([])
    expect send("ann", "OPEN ridge\nSHOW")
      .contains("500,250\nPRICE yard 5\nSETBACK farm 400\nSETBACK yard 300\nHOMES ")

    change("SIGN yard\nUNSIGN farm\nHOMES")
    expect lines_shown("ann", "SETBACK") == ["SETBACK farm 400", "SETBACK yard 300"]
    change("REMOVE yard\n{neighbors.lines()[1]}")
    expect lines_shown("ann", "SETBACK") == ["SETBACK farm 400"]
    change("SETBACK farm 1\nSETBACK yard 10000")
    expect lines_shown("ann", "SETBACK") == ["SETBACK farm 1", "SETBACK yard 10000"]
    expect send("ann", "SETBACK farm\nSETBACK farm") == "OK revision=15\nOK revision=16"
    expect lines_shown("ann", "SETBACK") == ["SETBACK yard 10000"]
  })
}

test "a setback that's refused gets its ERR alone, and changes nothing" {
  with_server(() => {
    set_up(west_wind, neighbors)
    expect_refused("missing", ["SETBACK z 300", "SETBACK z"])
    expect_refused("bad", ["SETBACK", "SETBACK yard 0", "SETBACK yard 10001"])
    expect_refused("bad", ["SETBACK yard 300.5", "SETBACK yard 300 200"])
  })
}

// ## Correcting an outline

test "REMOVE gives the price and the setback that it dropped" {
  with_server(() => {
    set_up(west_wind, "{farmstead}\nHOMES 200,50\nPRICE farm 7\nSETBACK farm 600")
    expect send("ann", "REMOVE farm") == "OK revision=10 price=7 setback=600"
    expect last_line(send("ann", "{farmstead}\nREMOVE farm")) == "OK revision=12"
    expect last_line(send("ann", "{farmstead}\nPRICE farm 0\nREMOVE farm"))
      == "OK revision=15 price=0"
    expect last_line(send("ann", "{farmstead}\nSETBACK farm 300\nREMOVE farm"))
      == "OK revision=18 setback=300"
  })
}

test "README.md's steps for correcting an outline lose nothing" (leases: [Lease; 3]) {
  outlines = List.filled_by(3, i => {
    status = if leases[i].is_signed { "signed" } else { "unsigned" }
    rectangle("p{i}", status, 400 * i, 0, 400 * i + 400, 400)
  })

  with_server(() => {
    set_up(west_wind, outlines.join("\n"))
    for i, lease in leases {
      if lease.price is some(price) { change("PRICE p{i} {price}") }
      if lease.setback is some(setback) { change("SETBACK p{i} {setback}") }
    }

    before = everything_saved("reader")
    for i, outline in outlines {
      reply = send("ann", "REMOVE p{i}")
      change(outline)
      for word in reply.words().list()[2..] {
        (label, value) = word.cut('=')
        change("{label.upper_ascii()} p{i} {value else panic("no figure in {word}")}")
      }

      expect everything_saved("reader") == before
    }
  })
}

test "REMOVE gives a setback that another client sets at the same time, unless that's refused" {
  with_server(() => {
    set_up(west_wind, farmstead)
    expect send("bo", "OPEN ridge") == "OK revision=6"
    replies = simulate(only: [], () => {
      tasks.all(() => send("bo", "SETBACK farm 600"), () => send("ann", "REMOVE farm"))
    })

    expect replies == ("OK revision=7", "OK revision=8 setback=600")
      or replies == ("ERR missing there is no parcel named farm", "OK revision=7")
  })
}
