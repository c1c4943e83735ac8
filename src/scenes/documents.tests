// Reading the document that follows CONTACTS, LOAD or SUBMIT.
import server/scenarios { close, wait, write_bytes }
import ../document
import ./console { dated, lines_in, send, with_line, with_server }
import ./example { routine, schedule, storm, storm_timetable, with_storm_plan }
import ./release { early_switch, signed_report, with_release }

with scenarios

// ## Where it ends

test "a document ends at a line that has only END, in either case" {
  with_storm_plan(() => {
    expect send("pat", with_line(storm, "END # done", "END")).starts_with("ERR invalid line 8: ")
    expect send("pat", storm.replace("END", "end")) == "OK"
  })
}

test "a blank line between requests gets no reply" {
  with_storm_plan(() => {
    expect send("pat", each("", "   ")) == ""
    expect send("pat", storm) == "OK"
  })
}

test "the document of a refused request isn't run as commands" {
  with_server(() => {
    expect send("olga", "{each("CONTACTS now", "LOAD now", "SUBMIT", "SUBMIT a b")}\nSTATUS\nEND")
      == "ERR usage HELP lists the commands and their arguments"
    expect send("olga", "SUBMIT \u{1b}[2J\nSTATUS\nEND") == "ERR usage {document.name_rule}"
  })
}

// What's cut off may be its `protect` lines.
test "a document that's cut off before its END changes nothing" {
  with_release(early_switch, :approved, () => {
    (who, request) = each(("pat", storm), ("olga", routine), ("olga", schedule))
    expect send(who, request.trim_suffix("\nEND")) == ""
    if each(true, false) { close(who) }
    wait(11m)
    expect send("rita", "SHOW 1") == signed_report("approved")
  })
}

test "a document's line can have 512 bytes, and no more" {
  with_storm_plan(() => {
    expect send("pat", with_line(storm, "#".repeat(512), "END")) == "OK"
    expect send("pat", with_line(storm, "#".repeat(513), "END")).starts_with("ERR too_long")
  })
}

test "a line or a document that's too long closes the connection" {
  with_server(() => {
    request = each("x".repeat(513) + "\n", "CONTACTS\n" + "\n".repeat(10_001))
    reply = write_bytes("olga", request, 10s)
    expect reply.bytes() == "ERR too_long the line or the document is too long\n"
    expect reply.is_closed()
  })
}

// ## Line breaks

// An editor shows these as two lines.
test "a document is refused if a lone carriage return would hide a protection in a comment" {
  with_storm_plan(() => {
    expect send("pat", storm.replace("END", "# the eye\rprotect storm-1\nEND"))
      == "ERR invalid line 8: a line has to end in LF or CR LF, and not CR alone"
  })
}

test "a document is refused if any other kind of line break is in the middle of a line" {
  with_server(() => {
    for request in [schedule, routine] { expect send("rita", request) == "OK" }
    (line_break, code) = each(
      ("\u{2028}", "2028"),
      ("\u{2029}", "2029"),
      ("\u{85}", "0085"),
      ("\u{b}", "000B"),
      ("\u{c}", "000C"),
    )
    ending = "# keep this one{line_break}protect storm-1\nEND"
    expect send("pat", storm.replace("END", ending))
      == "ERR invalid line 8: a line has to end in LF or CR LF, and not U+{code}"
    expect not send("pat", "STATUS").contains("plan")
    expect send("rita", routine.replace("END", ending)).starts_with("ERR invalid line 24: ")
    expect send("rita", schedule.replace("END", ending)).starts_with("ERR invalid line 3: ")
    expect send("pat", storm.replace("END", "# Sturm über Köln\nEND")) == "OK"
  })
}

// ## Times

test "a time may have an offset, and is given back in UTC" {
  with_storm_plan(() => {
    expect send("pat", storm.replace("10:35:00Z", "11:35:00+01:00")) == "OK"
    expect send("pat", "PLAN storm") == "{storm_timetable}\nOK"
    expect send("pat", "PROPOSE storm 2027-03-01T06:30:01-05:00") == "proposal 1\nOK"
    expect lines_in(send("pat", "SHOW 1"), ["switch"]) == [dated("switch 11:30:01")]
  })
}

test "a leap second is read as the second after it, and is refused in the middle of a day" {
  with_storm_plan(() => {
    expect send("pat", "SUBMIT leap\n2099-06-30T23:59:60Z radio playback\nEND") == "OK"
    expect send("pat", "PLAN leap") == "2099-07-01T00:00:00Z radio playback\nOK"
    expect send("pat", dated("SUBMIT leap\n10:59:60 radio playback\nEND"))
      .starts_with("ERR invalid line 1: ")
  })
}
