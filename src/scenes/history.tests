// Running timetables that are about as long as can be saved.
import server/saved_state
import server/scenarios { move_clock, start }
import ../changes
import ../main { run_server }
import ../mission
import ../model { Step }
import ../staff { User }
import ../state { database }
import ../times
import ./console {
  dated, people, restart_after_power_loss, send, server_settings, sign_everyone_in,
}
import ./example { schedule }
import ./release { early_switch }

with scenarios

// These names are as long as they can be, so that fewer commands fill the same space.
const imager = "imager".pad_end(40, '_')
const scan = "scan".pad_end(40, '_')
const idle = "idle".pad_end(40, '_')

const scanner = """
  slots 10000
  recorder 0
  instrument {imager} {idle}
  command {imager} {scan} {idle} {idle} lasts 1 records 0
  """

fn scan_name(number: Int) -> Text { number.zero_pad(40) }

// Starts with a running timetable of `count` past scans, and then any commands in the document.
// They're saved directly, since LOAD takes only 10,000 lines, and uploading that many would take
// minutes.
fn with_history(loaded_text: Str, count: Size, scenario: fn()) {
  var loaded = mission.parse(loaded_text)
  command = loaded.model.commands[0]
  past = List.filled_by(count, i => Step { at: i, command, observation: scan_name(i) })
  loaded.running.steps = past + loaded.running.steps

  run_server(server_settings(), autostart: false, () => {
    scenarios.main_host().edit_disk(disk => {
      disk.free_bytes = 10_000_000_000
      disk.max_file_size = 10_000_000_000
    })

    scenarios.main_host().run_function(() => {
      with saved_state.Store = database.open_in("data") {
        _ = changes.save(people, User { name: "olga", is_operator: true }, :load(loaded, false))
        database.close()
      }
    })

    start([])
    sign_everyone_in()
    expect send("olga", schedule) == "OK"
    scenario()
  })
}

// The plan has 10,000 scans, from 12:00:00 to 14:46:39.
fn submit_scans() {
  first = times.parse(dated("12:00:00")) else panic("expected a time")
  scans = List.filled_by(10_000, i => "{times.format(first + i)} {imager} {scan} {scan_name(i)}")
  expect send("pat", "SUBMIT storm\n{scans.join("\n")}\nEND") == "OK"
}

const history_refusal =
  "ERR history there are too many past commands, so LOAD a timetable without them"

test "a list that's too long to record is refused, until a LOAD leaves the past out" {
  set_time_limit(120s)
  with_history(scanner, 270_000, () => {
    submit_scans()
    expect early_switch.propose() == history_refusal
    expect send("olga", "LOAD\n{scanner}\nEND") == "OK"
    expect early_switch.propose() == "proposal 1\nOK"
  })
}

// 56 MiB is room for 229,376 of these commands.
test "the longest list that's accepted can be signed, and recorded as uploaded" {
  set_time_limit(480s)
  with_history(scanner, 229_376 - 1, () => {
    submit_scans()
    expect send("pat", dated("PROPOSE storm 14:46:38")) == history_refusal

    // This takes over only the last scan, so the proposal has to list the others as missed.
    expect send("pat", dated("PROPOSE storm 14:46:39")) == "proposal 1\nOK"
    expect send("rita", "REVIEW 1") == "OK"
    expect send("abe", "APPROVE 1") == "OK"
    expect send("pat", "ASSIGN storm quinn") == "OK"
    move_clock(65m)
    expect send("olga", "UPLOADED 1") == "OK"

    restart_after_power_loss()
    expect send("olga", "UPLOADED 1") == "ERR stage it has been uploaded"
  })
}

// A row of the store has no room for this many commands twice.
test "a switch that strands all of a long history can be signed, and recorded as uploaded" {
  set_time_limit(120s)
  one_playback = dated("""
    {scanner.replace("recorder 0", "recorder 200000").replace("records 0", "records 1")}
    command {imager} playback {idle} {idle} frees 200000
    16:05:00 {imager} playback
    """)
  with_history(one_playback, 160_000, () => {
    expect send("pat", dated("SUBMIT storm\n12:00:00 {imager} {scan} last\nEND")) == "OK"
    expect send("pat", "MOMENTS storm").contains("slots 1 lost 160000 protected 0\n")
    expect send("pat", dated("MOMENTS storm FROM 10:20:01")) == dated("""
      contact 10:00:00 10:10:00
      return 12:00:01 bridging 0 slots 2 lost 0 protected 0
      return 16:05:01 bridging 0 slots 1 lost 160000 protected 0
      possible 2
      OK
      """)
    expect early_switch.propose() == "proposal 1\nOK"
    expect send("rita", "REVIEW 1") == "OK"
    expect send("abe", "APPROVE 1") == "OK"
    move_clock(65m)
    expect send("olga", "UPLOADED 1") == "OK"
  })
}
