// Tests the command itself, by running the real main on a simulated machine. The main_*.tests files
// use its helpers to test what the signs say.
import server/scenarios { CommandResult, check_concurrent, read_file, run_command, write_file }

const complete = """
  building Hall
  floor 1
  places hub e w
  entrance hub from south
  corridor hub east 9 e
  rooms 101-105
  corridor hub west 9 w
  rooms 111
  sign A at hub facing south
  sign spare at hub facing north lines 2

  """

const incomplete = complete.replace("facing south", "facing south lines 1") + """
  places x y z
  door e north x
  door x east y steps
  rooms 120
  door x north z staff
  rooms 130
  """

pub fn with_tool(scene: fn()) {
  files: List<(Str, [u8])> = [("complete", complete), ("incomplete", incomplete)]
  scenarios.run(main, autostart: false, files: files, scene)
}

// Runs the tool on this map, and passes on how that ended.
pub fn with_signs_for(map: Str, check: fn(CommandResult)) {
  with_tool(() => {
    write_file("map", map)
    check(run_command("map out"))
  })
}

pub fn written(name: Str) -> Text { read_file("out/{name}") else panic("{name} wasn't written") }

pub fn refused(exit_code: u8, message: Str) -> CommandResult {
  CommandResult { exit_code, stderr: "hallway-signs: {message}\n" }
}

pub fn sheet(rows: [Text]) -> Text { "\u{feff}{rows.join("\r\n")}\r\n" }

pub const gaps_heading = "Building,Floor,Place,Facing,Problem,Missing text"
pub const unreachable_heading = "Building,Floor,Entrance,From,Problem,Rooms"

pub const unreachable_notice =
  "Some rooms have no route, or no step-free one: see unreachable.csv\n"

pub const one_gap_notice = "1 spot needs a sign, or a larger one: see gaps.csv\n"

test "a fully signed campus gets its faces, its installation list and no gaps" with scenarios {
  with_tool(() => {
    expect run_command("complete out")
      == CommandResult { stdout: "1 sign to install: see install.csv\n" }
    expect read_file("out/faces.txt")
      == "A: Hall, floor 1, at hub, facing south\n→ 101–105\n← 111\n"
    expect read_file("out/install.csv") == sheet([
      "Sign,Building,Floor,Place,Facing,Action,Lines,Text",
      "A,Hall,1,hub,south,install,2 of 6,\"→ 101–105\n← 111\"",
      "spare,Hall,1,hub,north,not needed,0 of 2,",
    ])
    expect read_file("out/gaps.csv") == sheet([gaps_heading])
    expect read_file("out/unreachable.csv") == sheet([unreachable_heading])
  })
}

test "gaps and unreachable rooms are listed until the map is mended" with scenarios {
  with_tool(() => {
    expect run_command("incomplete out") == CommandResult {
      exit_code: 1,
      stdout: "1 sign to install: see install.csv\n"
        + "3 spots need a sign, or a larger one: see gaps.csv\n"
        + "Some rooms have no route, or no step-free one: see unreachable.csv\n",
    }

    expect read_file("out/gaps.csv") == sheet([
      gaps_heading,
      "Hall,1,hub,south,sign is too small,← 111",
      "Hall,1,e,west,bend has no sign,← 120",
      "Hall,1,x,south,junction has no sign,→ 120 · steps",
    ])
    expect read_file("out/unreachable.csv") == sheet([
      unreachable_heading,
      "Hall,1,hub,south,no step-free route,Hall: 120",
      "Hall,1,hub,south,no route,Hall: 130",
    ])

    expect run_command("complete out").exit_code == 0
    expect read_file("out/gaps.csv") == sheet([gaps_heading])
  })
}

test "a room that's out of reach is enough to exit with 1" with scenarios {
  with_tool(() => {
    write_file("locked", "{complete}places x\ndoor hub north x staff\nroom 120")
    expect run_command("locked out").exit_code == 1
    expect read_file("out/gaps.csv") == sheet([gaps_heading])
  })
}

test "a sign that's too narrow for anything isn't called unneeded" with scenarios {
  with_tool(() => {
    write_file("narrow", "default width 2\n{complete}")
    expect run_command("narrow out").exit_code == 1
    expect (read_file("out/install.csv") else "").contains("A,Hall,1,hub,south,too small,0 of 6,")
  })
}

test "a map that can't be used writes nothing" with scenarios {
  with_tool(() => {
    write_file("bad", "outdoors\nplaces a a")
    write_file("empty", "")
    expect run_command("bad out") == refused(2, "line 2: there's already a place called 'a'")
    expect run_command("empty out") == refused(2, "the map has no entrance")
    expect run_command("x out") == refused(2, "\"x\": no such file or folder")
    expect run_command("complete").exit_code == 2
    expect read_file("out/faces.txt") is none
  })
}

test "the map is never written over, and a run that would do so writes nothing" with scenarios {
  map = each(complete, "building Hall\nfloor 1\nplaces a\nentrance a from south\n")
  with_tool(() => {
    write_file("gaps.csv", map)
    expect run_command("gaps.csv .") == refused(2, "writing gaps.csv would replace the map")
    expect read_file("gaps.csv") == map
    for name in ["faces.txt", "faces.html", "install.csv", "unreachable.csv"] {
      expect read_file(name) is none
    }
  })
}

test "a folder that can't be written is reported" with scenarios {
  with_tool(() => { expect run_command("complete incomplete").exit_code == 3 })
}

test "two runs into one folder don't mix their files" with scenarios {
  with_tool(() => check_concurrent("complete out", "incomplete out"))
}

const example: [u8] = embed "../examples/campus.map"

test "a damaged map is either signed or refused" (position: u16, new_byte: u8?) with scenarios {
  var map = copy example
  index = Int(position) % map.size
  if new_byte is some(byte) { map[index] = byte } else { map.truncate(index) }
  with_tool(() => {
    write_file("damaged", map)
    result = run_command("damaged out")
    expect result.exit_code <= 2
    expect (result.exit_code == 2) == (read_file("out/faces.txt") is none)
  })
}
