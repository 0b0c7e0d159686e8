import keys
import tasks
import server/scenarios { Reply }
import ./samples { full_hd, hd1 }
import ./scenes { add_board, add_team, join, with_server }

with scenarios
with Keys, keys.KeyChecks = scenes.database_keys()

fn column(download: Reply, name: Str) -> List<Text> {
  at = header.find(name) else panic("that's a column")
  download.body.lines()[1..].map(line => copy line.split(',').list()[at])
}

test "a sheet has each of its own board's modes once, in order" {
  with_server(() => {
    ann = join("ann")
    team = add_team(ann, "displays")
    (kiosk, tablet) = (add_board(ann, team, "kiosk"), add_board(ann, team, "tablet"))
    expect ann.get("{kiosk}/modes.csv").body.lines().size == 1

    too_fast = `{"width":1920,"height":1080,"refresh_hz":119.88}`
    for target in [too_fast, full_hd, full_hd] { _ = ann.post("{kiosk}/modes", target) }
    _ = ann.post("{tablet}/modes", full_hd.replace("1920", "800"))

    download = ann.get("{kiosk}/modes.csv")
    expect download.header("content-type") == "text/csv; charset=utf-8"
    expect download.header("content-disposition").contains("kiosk-modes.csv")
    expect download.body.lines() == [
      "width,height,target_hz,divider,h_front_porch,h_sync,h_back_porch,h_total,v_front_porch,v_sync,v_back_porch,v_total,refresh_numerator,refresh_denominator,error_millihertz",
      "1920,1080,60.000,4,138,44,98,2200,19,5,21,1125,594000000,9900000,0.000",
      "1920,1080,119.880,4,90,44,50,2104,4,5,6,1095,594000000,9215520,55423.518",
    ]

    expect ann.get("{team}/boards/other/modes.csv").status() == 404
  })
}

test "a sheet follows its chip's minimums, and its board's chip" {
  with_server(() => {
    ann = join("ann")
    team = add_team(ann, "displays")
    board = add_board(ann, team, "kiosk")
    _ = ann.post("{board}/modes", full_hd)
    expect column(ann.get("{board}/modes.csv"), "h_sync") == ["44"]

    _ = ann.put("{team}/chips/hd1", hd1.replace("44", "60"))
    expect column(ann.get("{board}/modes.csv"), "h_sync") == ["60"]

    _ = ann.put("{team}/chips/hd2", hd1.replace("[4,8,22]", "[3]"))
    _ = ann.put(board, `{"chip":"hd2"}`)
    expect column(ann.get("{board}/modes.csv"), "divider") == ["3"]
  })
}

test "a sheet that's downloaded while its table changes has one table's timings" {
  with_server(() => {
    ann = join("ann")
    team = add_team(ann, "displays")
    board = add_board(ann, team, "kiosk")
    for width in ["800", "1920"] {
      _ = ann.post("{board}/modes", full_hd.replace("1920", width))
    }

    replies = tasks.map_index(2, i => {
      if i == 0 {
        ann.get("{board}/modes.csv")
      } else {
        ann.put("{team}/chips/hd1", hd1.replace("44", "60"))
      }
    })

    syncs = column(replies[0], "h_sync")
    expect syncs == ["44", "44"] or syncs == ["60", "60"]
  })
}
