// These tests run the real main on a simulated network, disk and clock. Each begins just after
// 2027-03-01T09:00:00Z.
import tasks
import server/saved_state
import server/scenarios { move_clock, set_disk_fault, start, wait, write_bytes }
import ./mission
import ./model { Step }
import ./protocol
import ./scenes/console {
  dated, expect_status, people, restart_after_power_loss, send, send_after_faults, server_settings,
  sign_everyone_in, wait_for_unanswered_change, with_server,
}
import ./scenes/example {
  early_switch_report, routine, schedule, storm, storm_named, with_storm_plan,
}
import ./scenes/release {
  early_switch, full_detour, held_refusal, signatures, signed_report, with_release,
}
import ./staff { User }
import ./times

with scenarios

// Only this file can name `main`.
pub fn run_server(settings: [Text], autostart: Bool, scenario: fn()) {
  scenarios.run(main, autostart: autostart, settings: settings, () => scenario())
}

test "a connection that doesn't begin with a valid token is closed" {
  with_server(() => {
    first = each("STATUS", "LOGIN guess", "LOGIN", "SHOW the-secret-token-of-olga")
    reply = write_bytes("stranger", "{first}\nSTATUS\n", 10s)
    expect reply.bytes() == "ERR denied begin with LOGIN and a valid token\n"
    expect reply.is_closed()
  })
}

test "only the exact name after --operator makes an operator" {
  tokens = "TOKENS=abe:the-secret-token-of-abe,abel:the-secret-token-of-abel"
  scenarios.run(main, settings: [tokens, "--listen=127.0.0.1:8090", "--operator=abe"], () => {
    expect send("abe", "LOGIN the-secret-token-of-abe") == "OK abe operator"
    expect send("abel", "LOGIN the-secret-token-of-abel") == "OK abel planner"
  })
}

test "the server doesn't start with an operator who has no token" {
  scenarios.run(main, autostart: false, settings: ["TOKENS=abe:the-secret-token-of-abe"], () => {
    ended = scenarios.run_command("--listen=127.0.0.1:8090 --operator=rita")
    expect ended.exit_code == 2 and ended.stderr.contains("an --operator isn't a name in TOKENS")
  })
}

test "a token is never sent back or logged" {
  with_server(() => {
    began = scenarios.checkpoint()
    expect send("pat", "LOGIN the-secret-token-of-olga")
      == "ERR usage HELP lists the commands and their arguments"
    expect send("pat", schedule) == "ERR denied only an operator may do that"
    expect send("stranger", "LOGIN the-secret-token-of-olga2")
      == "ERR denied begin with LOGIN and a valid token"
    restart_after_power_loss()
    expect not began.was_logged("secret-token") and not began.output().contains("secret-token")
  })
}

test "HELP lists the commands, and QUIT closes the connection" {
  with_server(() => {
    expect send("pat", "help") == "{protocol.help}\nOK"
    reply = write_bytes("pat", "quit\r\nSTATUS\r\n", 10s)
    expect reply.bytes() == "OK\n" and reply.is_closed()
  })
}

test "a connection is closed after 30 minutes of silence" {
  with_server(() => {
    wait(29m)
    expect send("pat", "STATUS").ends_with("OK")
    wait(2m)
    expect write_bytes("quinn", "", 1s).is_closed()
  })
}

// ## Handing a plan over

// Adds plans whose names are the prefix and 1, 2 and so on.
fn submit_plans(who: Str, prefix: Str, count: Int) {
  for i in 1..=count { expect send(who, storm_named("{prefix}{i}")) == "OK" }
}

test "an assigned plan is its new planner's, and no longer the old one's" {
  with_storm_plan(() => {
    plan = send("pat", "PLAN storm")
    expect send("pat", "ASSIGN storm pia") == "OK"
    expect_status("plan storm pia")
    expect send("pat", "PLAN storm") == plan
    for request in [storm, early_switch.request, "DISCARD storm", "ASSIGN storm pat"] {
      expect send("pat", request) == "ERR denied that plan is pia's"
    }

    expect send("pia", full_detour.request) == "proposal 1\nOK"
    expect send("pia", "ASSIGN storm pat") == "OK"
    expect send("pat", "ASSIGN storm pia") == "OK"
    expect send("pia", "DISCARD storm") == "canceled 1\nOK"
  })
}

test "an assigned proposal keeps its signatures, and every report names the new planner" {
  with_release(early_switch, :reviewed, () => {
    shown = send("pat", "SHOW 1")
    expect send("abe", "ASSIGN storm pia") == "OK"
    expect send("pat", "SHOW 1") == shown.replace("\nplan storm pat\n", "\nplan storm pia\n")

    restart_after_power_loss()
    expect_status("plan storm pia proposal 1 reviewed")
    expect send("abe", "APPROVE 1") == "OK"
    expect send("abe", "EXPORT 1") == "{early_switch_report.export()}\n{signatures}\nOK"

    move_clock(65m)
    expect send("abe", "UPLOADED 1") == "OK"
    expect send("pat", "SHOW 1")
      == "proposal 1 uploaded\n{early_switch_report.text("pia")}\n{signatures}\nuploader abe\nOK"
  })
}

test "an approval outlives ASSIGN, but not the new planner's edit" {
  with_release(early_switch, :approved, () => {
    expect send("pat", "ASSIGN storm pia") == "OK"
    expect_status("plan storm pia proposal 1 approved")
    expect send("pia", storm) == "canceled 1\nOK"
    expect send("pia", early_switch.request) == "proposal 2\nOK"
    expect send("pat", "SHOW 2") == "proposal 2 proposed\n{early_switch_report.text("pia")}\nOK"
  })
}

test "a plan whose list is held can't change hands" {
  with_release(early_switch, :approved, () => {
    stage = each("exported", "uplinking")
    if stage == "exported" {
      expect send("abe", "EXPORT 1").ends_with("OK")
    } else {
      move_clock(1h)
    }

    expect send("pat", "ASSIGN storm pia") == held_refusal
    expect send("pat", "ASSIGN storm pat") == "OK"
    expect_status("plan storm pat proposal 1 {stage}")
    expect send("abe", "CANCEL 1") == "canceled 1\nOK"
    expect send("pat", "ASSIGN storm pia") == "OK"
  })
}

test "ASSIGN needs a plan, its planner or an operator, and a person's exact name" {
  with_storm_plan(() => {
    for request in ["ASSIGN storm", "ASSIGN storm pia now", "ASSIGN st/orm nobody"] {
      expect send("pat", request).starts_with("ERR usage")
    }

    for who in ["pat", "pia"] {
      expect send(who, "ASSIGN gale pia") == "ERR missing there's no plan gale"
    }

    for person in ["nobody", "Pia", "\u{1b}[2J", "the-secret-token-of-pia"] {
      expect send("pat", "ASSIGN storm {person}") == "ERR missing there's no such person"
    }

    for person in ["pia", "nobody", "pat"] {
      expect send("pia", "ASSIGN storm {person}") == "ERR denied that plan is pat's"
    }

    expect_status("plan storm pat")
    expect send("pat", "assign storm pia") == "OK"
  })
}

test "the person needn't be connected, or have a name that would do for a plan" {
  tokens = "TOKENS=abe:the-secret-token-of-abe,zoë@example:the-secret-token-of-zoe"
  scenarios.run(main, settings: [tokens, "--listen=127.0.0.1:8090", "--operator=abe"], () => {
    expect send("abe", "LOGIN the-secret-token-of-abe") == "OK abe operator"
    for request in [routine, storm, "ASSIGN storm zoë@example"] {
      expect send("abe", request) == "OK"
    }

    expect send("abe", "STATUS").ends_with("\nplan storm zoë@example\nOK")
  })
}

test "an assigned plan counts toward its new planner's twenty, and not the old one's" {
  with_storm_plan(() => {
    submit_plans("pia", "a", 20)
    submit_plans("pat", "b", 19)
    expect send("pat", "ASSIGN storm pia") == "ERR quota pia has 20 plans already"
    expect send("pia", "ASSIGN a1 pia") == "OK"
    expect send("pia", "DISCARD a20") == "OK"
    expect send("pat", "ASSIGN storm pia") == "OK"
    expect send("pat", storm_named("b20")) == "OK"
    expect send("pia", storm_named("a20")) == "ERR quota you have 20 plans already"
  })
}

test "a plan can't go to someone who has signed its proposal, until that's canceled" {
  with_release(early_switch, :approved, () => {
    signer = each("rita", "abe")
    expect send(each("pat", "rita"), "ASSIGN storm {signer}")
      == "ERR denied {signer} has signed proposal 1, so can't be its planner"
    expect send("pat", "SHOW 1") == signed_report("approved")
    expect send(signer, "CANCEL 1") == "canceled 1\nOK"
    expect send("pat", "ASSIGN storm {signer}") == "OK"
  })
}

test "a held list is refused before a full quota, and that before a signer" {
  with_release(early_switch, :approved, () => {
    submit_plans("rita", "a", 20)
    expect send("pat", "ASSIGN storm rita") == "ERR quota rita has 20 plans already"
    expect send("pat", "EXPORT 1").ends_with("OK")
    expect send("pat", "ASSIGN storm rita") == held_refusal
  })
}

test "of an approval and an ASSIGN to the approver that are sent at once, just one takes effect" {
  with_release(early_switch, :reviewed, () => {
    replies = simulate(
      only: [],
      () => tasks.all(() => send("abe", "APPROVE 1"), () => send("pat", "ASSIGN storm abe")),
    )
    if replies.0 == "OK" {
      expect replies.1 == "ERR denied abe has signed proposal 1, so can't be its planner"
      expect_status("plan storm pat proposal 1 approved")
    } else {
      expect replies == ("ERR denied you can't sign for your own plan", "OK")
      expect_status("plan storm abe proposal 1 reviewed")
    }
  })
}

test "of two ASSIGNs and a SUBMIT that race for someone's last place, just one gets it" {
  with_storm_plan(() => {
    submit_plans("pia", "a", 19)
    submit_plans("quinn", "b", 1)
    requests: List<(Text, Text)> = [
      ("pat", "ASSIGN storm pia"),
      ("quinn", "ASSIGN b1 pia"),
      ("pia", storm_named("a20")),
    ]
    replies = simulate(only: [], () => tasks.map(requests, ((who, request)) => send(who, request)))
    expect replies.count(reply => reply == "OK") == 1
    expect replies.count(reply => reply.starts_with("ERR quota")) == 2
    expect send("pat", "STATUS").count(" pia\n") == 20
  })
}

test "a full disk refuses ASSIGN, unless there's nothing to change" {
  with_release(early_switch, :reviewed, () => {
    set_disk_fault(:full)
    expect send("pat", "ASSIGN storm pat") == "OK"
    expect send("pat", "ASSIGN storm pia") == "ERR unsaved nothing was changed"
    expect_status("plan storm pat proposal 1 reviewed")
  })
}

test "whatever fails, a plan and its proposal change hands together" {
  set_time_limit(120s)
  with_release(early_switch, :approved, () => {
    reply = simulate(() => send("pat", "ASSIGN storm pia"))
    wait_for_unanswered_change()
    planner = if send_after_faults("STATUS").contains("plan storm pia") { "pia" } else { "pat" }
    expect send_after_faults("SHOW 1").ends_with(signed_report("approved", planner))
    expect planner == "pia" or reply != "OK"
    expect not (planner == "pia" and reply.starts_with("ERR unsaved"))
  })
}

// ## A long history

// These names are as long as they can be, so that fewer commands fill the same space.
const imager = "imager".pad_end(40, '_')
const scan = "scan".pad_end(40, '_')
const idle = "idle".pad_end(40, '_')

const scanner = """
  slots 10000
  recorder 0
  instrument {imager} {idle}
  command {imager} {scan} {idle} {idle} lasts 1 records 0
  """

fn scan_name(number: Int) -> Text { number.zero_pad(40) }

// Starts with a running timetable of `count` past scans, and then any commands in the document.
// They're saved directly, since LOAD takes only 10,000 lines, and uploading that many would take
// minutes.
fn with_history(loaded_text: Str, count: Size, scenario: fn()) {
  var loaded = mission.parse(loaded_text)
  command = loaded.model.commands[0]
  past = List.filled_by(count, i => Step { at: i, command, observation: scan_name(i) })
  loaded.running.steps = past + loaded.running.steps

  scenarios.run(main, autostart: false, settings: server_settings(), () => {
    scenarios.main_host().edit_disk(disk => {
      disk.free_bytes = 10_000_000_000
      disk.max_file_size = 10_000_000_000
    })

    scenarios.main_host().run_function(() => {
      with saved_state.Store = database.open_in("data") {
        _ = changes.save(people, User { name: "olga", is_operator: true }, :load(loaded, false))
        database.close()
      }
    })

    start([])
    sign_everyone_in()
    expect send("olga", schedule) == "OK"
    scenario()
  })
}

// The plan has 10,000 scans, from 12:00:00 to 14:46:39.
fn submit_scans() {
  first = times.parse(dated("12:00:00")) else panic("expected a time")
  scans = List.filled_by(10_000, i => "{times.format(first + i)} {imager} {scan} {scan_name(i)}")
  expect send("pat", "SUBMIT storm\n{scans.join("\n")}\nEND") == "OK"
}

const history_refusal =
  "ERR history there are too many past commands, so LOAD a timetable without them"

test "a list that's too long to record is refused, until a LOAD leaves the past out" {
  set_time_limit(120s)
  with_history(scanner, 270_000, () => {
    submit_scans()
    expect early_switch.propose() == history_refusal
    expect send("olga", "LOAD\n{scanner}\nEND") == "OK"
    expect early_switch.propose() == "proposal 1\nOK"
  })
}

// 56 MiB is room for 229,376 of these commands.
test "the longest list that's accepted can be signed, and recorded as uploaded" {
  set_time_limit(480s)
  with_history(scanner, 229_376 - 1, () => {
    submit_scans()
    expect send("pat", dated("PROPOSE storm 14:46:38")) == history_refusal

    // This takes over only the last scan, so the proposal has to list the others as missed.
    expect send("pat", dated("PROPOSE storm 14:46:39")) == "proposal 1\nOK"
    expect send("rita", "REVIEW 1") == "OK"
    expect send("abe", "APPROVE 1") == "OK"
    expect send("pat", "ASSIGN storm quinn") == "OK"
    move_clock(65m)
    expect send("olga", "UPLOADED 1") == "OK"

    restart_after_power_loss()
    expect send("olga", "UPLOADED 1") == "ERR stage it has been uploaded"
  })
}

// A row of the store has no room for this many commands twice.
test "a switch that strands all of a long history can be signed, and recorded as uploaded" {
  set_time_limit(120s)
  one_playback = dated("""
    {scanner.replace("recorder 0", "recorder 200000").replace("records 0", "records 1")}
    command {imager} playback {idle} {idle} frees 200000
    16:05:00 {imager} playback
    """)
  with_history(one_playback, 160_000, () => {
    expect send("pat", dated("SUBMIT storm\n12:00:00 {imager} {scan} last\nEND")) == "OK"
    expect send("pat", "MOMENTS storm").contains("slots 1 lost 160000 protected 0\n")
    expect send("pat", dated("MOMENTS storm FROM 10:20:01")) == dated("""
      contact 10:00:00 10:10:00
      return 12:00:01 bridging 0 slots 2 lost 0 protected 0
      return 16:05:01 bridging 0 slots 1 lost 160000 protected 0
      possible 2
      OK
      """)
    expect early_switch.propose() == "proposal 1\nOK"
    expect send("rita", "REVIEW 1") == "OK"
    expect send("abe", "APPROVE 1") == "OK"
    move_clock(65m)
    expect send("olga", "UPLOADED 1") == "OK"
  })
}
