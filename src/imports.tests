import tasks
import server/scenarios { TestClient, count_files_containing, kill, move_clock, start }
import ../share/period { date }
import ../share/readiness { Terms }
import ./academy { current_roster, set_start, verdicts }
import ./appointments { appointing }
import ./call_backs { call_about, to_call }
import ./candidates {
  add_candidate, Details, editing, entry_named, entry_of, record_withdrawal, saved_details,
}
import ./history { history_lines }
import ./import_preview {
  applicants, Department, faulty, from_excel, preview_for, results, three_records,
}
import ./main { play }
import ./passes { record_pass, strike_pass }
import ./people { observer, recruiter }
import ./checks { set_up_academy }

with scenarios

// The call that confirms a preview which is made now.
pub fn confirming(user: TestClient, lines: Str) -> calls.ExportCall<Text?> {
  changes = preview_for(user, lines).findings.additions.map(it => it.change)
  Server.imports.confirm(from_excel(lines), Seen.of(changes))
}

pub fn import_lines(user: TestClient, lines: Str) { _ = user.send(confirming(user, lines)) }

test "new candidates are imported with their passes, and a second time nothing is" {
  play(() => {
    rita = three_records().rita
    earlier = history_lines(rita)
    import_lines(rita, applicants)
    kill()
    start([])
    expect verdicts(rita) == [
      "Ana Ruiz: Ready", "Cy Dunn: Needs a retake", "Fay Novak: Withdrawn", "Hal Reyes: Ready",
      "Ida Boyd, Jr.: Needs a retake", "José Vega: Still testing",
    ]
    expect to_call(rita) == ["Cy Dunn: Fitness test", "Ida Boyd, Jr.: Fitness test"]
    expect saved_details(rita, entry_named(rita, "Hal Reyes").id).email == "hal@example.com"
    expect history_lines(rita)
      == earlier + [
        "Rita|Hal Reyes|Added to the list (imported)",
        "Rita|Hal Reyes|Passed Written exam on Jun 15, 2026 (imported)",
        "Rita|Hal Reyes|Passed Fitness test on Nov 4, 2026 (imported)",
        "Rita|Hal Reyes|Passed Interview on Oct 1, 2026 (imported)",
        "Rita|Ida Boyd, Jr.|Added to the list (imported)",
        "Rita|Ida Boyd, Jr.|Passed Written exam on Jun 15, 2026 (imported)",
        "Rita|Ida Boyd, Jr.|Passed Fitness test on Nov 3, 2026 (imported)",
        "Rita|Ida Boyd, Jr.|Passed Interview on Oct 1, 2026 (imported)",
        "Rita|José Vega|Added to the list (imported)",
        "Rita|José Vega|Passed Written exam on Jun 15, 2026 (imported)",
        "Rita||Imported 3 new candidates, 7 new passes and 0 filled-in details",
      ]

    expect count_files_containing("Hal Reyes") > 0
    expect count_files_containing("knee injury") == 0 and count_files_containing("Notes") == 0

    once = (current_roster(rita), history_lines(rita))
    expect rita.send(confirming(rita, applicants)) is none
    expect (current_roster(rita), history_lines(rita)) == once
  })
}

test "results are added to those on record, and what's saved of them stays" {
  play(() => {
    Department { rita, ana, cy, fay, .. } = three_records()

    // On February 20, his retake was booked for the 27th.
    move_clock(-216h)
    call_about(rita, cy, :booked(date("2027-02-27")))
    move_clock(216h)
    (earlier, fay_before) = (history_lines(rita), rita.send(Server.candidates.profile(fay)))
    import_lines(rita, results)

    expect saved_details(rita, cy)
      == Details { name: "Cy Dunn", phone: "555-0101", email: "cy@example.com" }
    expect verdicts(rita).has("Cy Dunn: Ready") and to_call(rita).is_empty()
    expect saved_details(rita, ana) == Details { name: "Ana Ruiz", email: "ana@example.com" }
    expect entry_of(rita, ana).status is :appointed
    expect entry_of(rita, ana).passes.map(pass => "{pass.passed_on}")
      == ["2026-06-15", "2026-10-01", "2027-02-10", "2027-03-01"]
    expect rita.send(Server.candidates.profile(fay)) == fay_before
    expect history_lines(rita)
      == earlier + [
        "Rita|Cy Dunn|Filled in their email address (imported)",
        "Rita|Cy Dunn|Passed Fitness test on Feb 27, 2027 (imported)",
        "Rita|Ana Ruiz|Passed Fitness test on Mar 1, 2027 (imported)",
        "Rita||Imported 0 new candidates, 2 new passes and 1 filled-in detail",
      ]
  })
}

test "the history says that a phone number was filled in, but gives none" {
  play(() => {
    (rita, olu) = (three_records().rita, observer("Olu"))
    earlier = history_lines(olu)
    import_lines(rita, "Name,Phone\nAna Ruiz,555-0102\nCy Dunn,555-0199\nHal Reyes,555-0103")
    expect history_lines(olu)
      == earlier + [
        "Rita|Ana Ruiz|Filled in their phone number (imported)",
        "Rita|Hal Reyes|Added to the list (imported)",
        "Rita||Imported 1 new candidate, 0 new passes and 1 filled-in detail",
      ]
  })
}

test "an imported pass ends a booking, and dates an old screen, just as a typed one does" {
  play(() => {
    Department { chief, rita, ana, cy, .. } = three_records()
    set_start(chief, "2027-12-01")
    call_about(rita, cy, :booked(date("2027-08-02")))
    (old_screen, ana_before) = (appointing(chief, cy), entry_of(rita, ana))
    (day, is_typed) = (each("2027-02-28", "2027-03-01"), each(true, false))
    if is_typed {
      record_pass(rita, cy, "Fitness test", day)
    } else {
      import_lines(rita, "Name,Fitness test\nCy Dunn,{day}\nAna Ruiz,2/10/27")
    }

    is_booked = rita.send(Server.call_backs.list()).any(it => it.last_call?.booking is not none)
    expect is_booked == (day == "2027-02-28")
    set_start(chief, "2027-05-03")
    expect chief.send(old_screen) fails e and e.code == "changed_elsewhere"
    expect entry_of(rita, ana) == ana_before
  })
}

test "nothing is imported from a file with a problem" {
  play(() => {
    rita = three_records().rita
    before = (current_roster(rita), history_lines(rita))
    expect import_lines(rita, faulty) fails e and e.code == "has_problems"
    expect (current_roster(rita), history_lines(rita)) == before
  })
}

pub const hal_and_cy = """
  Name,Phone,Email,Fitness test,Interview,Medical
  Hal Reyes,,,,,2/1/27
  Cy Dunn,,cy@example.com,2/27/2027,10/1/26,
  Ana Ruiz,,ana@example.com,,,
  """

test "an import is stopped if what it would save has changed" {
  play(() => {
    (Department { chief, rita, ana, cy, .. }, sam) = (three_records(), recruiter("Sam"))
    confirmation = confirming(rita, hal_and_cy)
    match each(0..8) {
      0 => record_withdrawal(sam, cy)
      1 => _ = add_candidate(sam, "Hal Reyes")
      2 => record_pass(sam, cy, "Fitness test", "2027-02-27")
      3 => {
        record_pass(sam, cy, "Fitness test", "2027-02-27")
        strike_pass(sam, cy, "Fitness test", "2027-02-27")
      }
      4 => _ = sam.send(editing(sam, cy, phone: "", email: "cy@example.com"))
      5 => _ = sam.send(editing(sam, cy, name: "Cyrus Dunn", phone: ""))
      6 => _ = sam.send(editing(sam, ana, email: "new@example.com"))
      else => chief.send(Server.checks.add(Terms { name: "Medical", length: 6 }))
    }

    before = (current_roster(rita), history_lines(rita))
    expect rita.send(confirmation) fails e and e.code is some("changed_elsewhere" | "has_problems")
    expect (current_roster(rita), history_lines(rita)) == before
  })
}

test "other changes don't stop an import, and it doesn't undo them" {
  play(() => {
    (Department { chief, rita, ana, cy, .. }, sam) = (three_records(), recruiter("Sam"))
    confirmation = confirming(rita, hal_and_cy)
    _ = sam.send(editing(sam, ana, phone: "555-0102"))
    _ = sam.send(editing(sam, cy, name: "CY DUNN", phone: "555-0103"))
    record_pass(sam, cy, "Interview", "2027-01-05")
    strike_pass(sam, cy, "Interview", "2026-10-01")
    record_withdrawal(sam, ana)
    _ = add_candidate(sam, "Ida Boyd")
    set_start(chief, "2027-06-01")

    expect rita.send(confirmation) == "Imported 1 new candidate, 1 new pass and 1 filled-in detail"
    expect saved_details(rita, cy)
      == Details { name: "CY DUNN", phone: "555-0103", email: "cy@example.com" }
    expect entry_of(rita, cy).passes.map(pass => "{pass.passed_on}")
      == ["2026-06-15", "2026-11-03", "2027-01-05", "2027-02-27"]
  })
}

test "two recruiters who confirm at once make one import, and an observer can only read of it" {
  play(() => {
    (users, olu) = ([three_records().rita, recruiter("Sam")], observer("Olu"))
    confirmations = users.map(user => confirming(user, applicants))
    expect olu.send(confirmations[0]) fails e and e.kind is :forbidden
    replies = tasks.map_index(2, i => users[i].post_call(confirmations[i]))
    expect replies.count(reply => reply.status() == 200) == 1

    hals = current_roster(olu).entries.filter(entry => entry.name == "Hal Reyes")
    expect hals.map(hal => hal.passes.size) == [3]
    lines = history_lines(olu)
    expect lines.count(line => line.contains("|Imported ")) == 1
    expect lines.count(line => line.ends_with("(imported)")) == 10
    expect not lines.any(line => line.has('@'))
  })
}

test "an import is saved whole or not at all, and once, if the server crashes or its disk fails" {
  set_time_limit(3m)
  play(() => {
    chief = set_up_academy()
    earlier = history_lines(chief).size
    (call, same_call) = (confirming(chief, applicants), chief.with_header("idempotency-key", "one"))
    _ = simulate(() => same_call.post_call(call))
    passes = current_roster(chief).entries.map(entry => entry.passes.size)
    expect passes.is_empty() or passes == [3, 3, 1]

    _ = same_call.send(call)
    expect current_roster(chief).entries.map(entry => entry.passes.size) == [3, 3, 1]
    expect history_lines(chief).size == earlier + 11
  })
}
