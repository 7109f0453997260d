import test_tabs { BrowserTab, css }
import server/scenarios { TestClient, wait }
import ./academy { current_roster }
import ./candidates { record_withdrawal }
import ./checks { set_up_academy }
import ./history { history_lines }
import ./import_preview { applicants, Department, faulty, from_excel, results, three_records }
import ./main { play }
import ./people { observer, recruiter, the_chief }
import ./screens { rows_of }
import ./sheet { crowd }

with scenarios, test_tabs

pub fn choose_file(tab: BrowserTab, contents: [u8]) {
  tab.add_file("from the county.csv", "text/csv", contents)
  tab.type(css("input[type=file]"), "from the county.csv")
}

pub fn previewing(user: TestClient, lines: Str) -> BrowserTab {
  tab = user.open_tab("/")
  tab.click("Import")
  choose_file(tab, from_excel(lines))
  tab
}

// New candidates, new passes, passes left out, details to fill in, skipped rows and ignored
// columns.
pub fn counts(tab: BrowserTab) -> List<Text> { tab.texts(css(".stats dd")) }

test "a recruiter previews new candidates, confirms them, and then finds nothing new" {
  play(() => {
    rita = three_records().rita
    tab = previewing(rita, applicants)
    expect counts(tab) == ["3", "7", "0", "0", "0", "1"]
    expect rows_of(tab, "#people")
      == ["2|Hal Reyes||hal@example.com", "3|Ida Boyd, Jr.||", "4|José Vega||"]
    expect rows_of(tab, "#passes") == [
      "2|Hal Reyes|Written exam|Jun 15, 2026",
      "2|Hal Reyes|Fitness test|Nov 4, 2026",
      "2|Hal Reyes|Interview|Oct 1, 2026",
      "3|Ida Boyd, Jr.|Written exam|Jun 15, 2026",
      "3|Ida Boyd, Jr.|Fitness test|Nov 3, 2026",
      "3|Ida Boyd, Jr.|Interview|Oct 1, 2026",
      "4|José Vega|Written exam|Jun 15, 2026",
    ]
    expect tab.is_visible("Ignored, and not saved: “Notes”")
    expect tab.is_visible("For the start on May 3, 2027, 1 is ready now, and 2 would be.")
    expect current_roster(rita).entries.size == 3

    tab.click("Confirm the import")
    expect tab.address() == "/" and tab.is_visible("Hal Reyes")
    expect tab.is_visible("Imported 3 new candidates, 7 new passes and 0 filled-in details.")
    expect not history_lines(rita).any(line => line.contains("county"))

    tab.click("Import")
    choose_file(tab, from_excel(applicants))
    expect tab.is_visible("This file has nothing new, so there's nothing to import.")
    expect not tab.is_visible("Confirm the import")
  })
}

test "a preview names the details to fill in, a different phone and who is skipped" {
  play(() => {
    tab = previewing(three_records().rita, results)
    expect counts(tab) == ["0", "2", "0", "1", "1", "0"]
    expect rows_of(tab, "#passes")
      == ["2|Cy Dunn|Fitness test|Feb 27, 2027", "3|Ana Ruiz|Fitness test|Mar 1, 2027"]
    expect rows_of(tab, "#details") == ["2|Cy Dunn|Email|cy@example.com"]
    expect rows_of(tab, "#other-phones") == ["2|Cy Dunn|555-0101|555-0199"]
    expect rows_of(tab, "#skipped") == ["4|Fay Novak|Withdrawn"]
  })
}

test "the problems come first, and there's nothing to confirm until the file is corrected" {
  play(() => {
    tab = previewing(three_records().rita, faulty)
    forms = "isn't a real date. Write it as 2027-02-10, 2/10/2027 or 2/10/27, or leave it blank."
    advice = "If this is someone else, add a middle name or an initial."
    expect rows_of(tab, "#problems") == [
      "4|Fitness test|Mar 2, 2027 hasn't come yet.",
      "5|Fitness test|“2/30/2027” {forms}",
      "6|Fitness test|“Fail” {forms}",
      "7|Name|The name is missing.",
      "8|Email|Ana Ruiz's record has “ana@example.com”. {advice}",
      "9|Name|Row 10 has the same name. {advice}",
      "10|Name|Row 9 has the same name. {advice}",
    ]
    expect tab.screen().cut_text("Hal Reyes").0.contains("Row 9 has the same name.")
    expect not tab.is_visible("Confirm the import")

    choose_file(tab, from_excel("Name\nHal Reyes"))
    expect tab.count(css("#problems")) == 0 and tab.is_visible("Confirm the import")
  })
}

test "a confirmation that's out of date saves nothing, and brings a fresh preview" {
  play(() => {
    Department { rita, cy, .. } = three_records()
    tab = previewing(rita, "Name,Fitness test\nHal Reyes,\nCy Dunn,2/27/2027")
    record_withdrawal(recruiter("Sam"), cy)
    wait(1m)
    tab.click("Confirm the import")
    expect tab.texts(css(".alert")) == [
      "Nothing was saved, because what this file would save has changed since your preview. This is a fresh one.",
    ]
    expect current_roster(rita).entries.size == 3
    expect counts(tab) == ["1", "0", "0", "0", "1", "0"]
    expect rows_of(tab, "#skipped") == ["3|Cy Dunn|Withdrawn"]

    tab.click("Confirm the import")
    expect tab.is_visible("Imported 1 new candidate, 0 new passes and 0 filled-in details.")
  })
}

test "a confirmation whose reply is lost is saved once, and says so" {
  play(() => {
    tab = previewing(three_records().rita, applicants)
    tab.set_network(:lost_reply(1))
    tab.click("Confirm the import")
    summary = "Imported 3 new candidates, 7 new passes and 0 filled-in details."
    expect test_tabs.becomes_true(10s, () => tab.is_visible(summary))
  })
}

test "a file that's refused says why, in place of the last one's preview" {
  play(() => {
    tab = previewing(set_up_academy(), applicants)
    refusals: List<(List<u8>, Text)> = [
      (concat(["PK", [3, 4]]), "That file is a workbook, and not CSV."),
      (concat(["Name\r\nJos", [0xe9]]), "That file isn't in UTF-8"),
      (from_excel("Phone\n555-0100"), "That file has no Name column."),
      (from_excel("Name,Interview,interview"), "That file has the heading “Interview” twice."),
      (from_excel(crowd(2_001)), "That file has more than 2,000 people."),
      (List.filled(2_097_153, u8('x')), "That file is over 2 MB."),
    ]
    for (contents, reason) in refusals {
      choose_file(tab, contents)
      expect tab.texts(css(".alert")) is [shown] and shown.starts_with(reason)
      expect not tab.is_visible("Confirm the import")
    }
  })
}

test "the blank sheet has nothing new, until a row is typed into it" {
  play(() => {
    tab = set_up_academy().open_tab("/import")
    tab.click("Download a blank sheet")
    [sheet] = tab.downloads() else panic("one file is downloaded")
    expect sheet.body == "\u{feff}Name,Phone,Email,Written exam,Fitness test,Interview\r\n".bytes
    choose_file(tab, sheet.body)
    expect tab.is_visible("This file has nothing new, so there's nothing to import.")

    choose_file(tab, concat([sheet.body, "Hal Reyes,555-0103,,,2/10/27,\r\n"]))
    tab.click("Confirm the import")
    tab.click("Hal Reyes")
    expect tab.texts(css(".contact a")) == ["555-0103"]
    expect tab.texts(css(".events li > div"))
      == ["Passed Fitness test on Feb 10, 2027 (imported)", "Added to the list (imported)"]
  })
}

test "a long list is in pages, and can be searched" {
  play(() => {
    tab = previewing(set_up_academy(), crowd(300))
    expect counts(tab) == ["300", "900", "0", "0", "0", "0"] and rows_of(tab, "#people").size == 25
    tab.type("Search New candidates", "person 299")
    wait(1s)

    // A row's number is searched too.
    expect rows_of(tab, "#people") == ["299|Person 297||", "301|Person 299||"]
  })
}

test "there's no Import before an academy is planned, or for an observer" {
  play(() => {
    expect not the_chief().open_tab("/").is_visible("Import")
    expect not the_chief().open_tab("/import").is_visible("Choose a file")
    expect set_up_academy().open_tab("/").is_visible("Import")
    tab = observer("olu").open_tab("/")
    expect not tab.is_visible("Import")
    tab.visit("/import")
    expect tab.texts(css("main")) == ["Only a recruiter or the chief can import."]
  })
}
